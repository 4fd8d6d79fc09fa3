# Yarn Winding Frame
A simulated row of yarn winders, which a mill's software loads and polls over TCP.

    stet build
    tmp/main --port 7000

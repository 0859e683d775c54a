# Actuated intersection controller

A UDP server that plays the signal cabinet of one intersection.

    stet build
    tmp/main --listen 127.0.0.1:9000 --plan plans/crossroads.json

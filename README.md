# Street numbers

A TCP server for a map of streets and house numbers that many clerks edit at once.

    stet build
    tmp/main --listen 127.0.0.1:7000 --data data

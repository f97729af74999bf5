# Capability query registry

Services on a private network register what they can do, for as long as they stay connected.

    stet build
    tmp/main --listen 127.0.0.1:7400

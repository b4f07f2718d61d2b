# Royalty report batch feed
A TCP server that turns streaming services' play reports into sealed batches for an accounting client.

    stet build
    tmp/main --port 7000 --data data

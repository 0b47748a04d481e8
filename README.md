# Fishing for Weathervanes

A server for a trick-taking game, which players reach with a line-by-line client such as `nc`.

    stet build
    tmp/main --listen 127.0.0.1:9000

# Test Rows on Credit

A TCP server that streams related tables of made-up records, at each reader's pace.

    stet build
    tmp/main --listen 127.0.0.1:7070

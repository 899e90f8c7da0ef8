# One Line Before Morning

A kolam game for three to eight friends, played over plain TCP. SPEC.md describes it.

    stet build
    tmp/main --listen 127.0.0.1:7070

# Fair judge assignment service

An HTTP service that divides up the judging of a contest. SPEC.md says what it's for.

    stet build
    ORGANIZER_TOKENS=ann:a-long-random-token tmp/main

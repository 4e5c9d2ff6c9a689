5 faults in 21 runs of 3 jobs: 1 open, 1 hidden, 1 probably fixed, 2 fixed.

F1 [fixed] fetch: mirror timed out after 60s
    seen           2027-03-01, in 1 run of legacy
    first night    2027-03-01 or earlier
    last night     2027-03-01 to 2027-03-02
    in front of    F3

F2 [fixed] test: test_checkout: got HTTP 503 after 212 ms
    seen           2027-03-02, 2027-03-05, in 2 runs of api
    first night    2027-03-02
    last night     2027-03-05 to 2027-03-06
    hidden         behind F3 on 2027-03-03 to 2027-03-04, in api

F3 [probably fixed] boot: kernel panic at 0x7f31a0
    seen           2027-03-03 to 2027-03-04, in 5 runs of api, legacy, web
    first night    2027-03-03 or earlier (likely 2027-03-03)
    last night     2027-03-04 or later (likely 2027-03-04)
    maybe hidden   behind F1 on 2027-03-01, in legacy
    in front of    F2, F4
    awaiting       a run past boot in legacy

F4 [hidden] test: leak of 4096 bytes in image_cache
    seen           2027-03-05 to 2027-03-06, in 2 runs of web
    first night    2027-03-03 to 2027-03-05
    last night     2027-03-06 or later
    maybe hidden   behind F3 on 2027-03-03, in web
    maybe hidden   behind F5 on 2027-03-07, in web
    awaiting       a run past test in web

F5 [open] fetch: mirror timed out after 30s
    same error as  F1
    seen           2027-03-07, in 1 run of web
    first night    2027-03-07
    last night     2027-03-07 or later
    in front of    F4
    awaiting       a run past fetch in web

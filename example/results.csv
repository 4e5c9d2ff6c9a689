night,job,status,stage,message
2027-03-01,api,passed,,
2027-03-01,web,passed,,
2027-03-01,legacy,failed,fetch,mirror timed out after 60s
2027-03-02,api,failed,test,test_checkout: got HTTP 503 after 212 ms
2027-03-02,web,passed,,
2027-03-02,legacy,skipped,,
2027-03-03,api,failed,boot,kernel panic at 0x7f31a0
2027-03-03,web,failed,boot,kernel panic at 0x80e2b8
2027-03-03,legacy,failed,boot,kernel panic at 0x7e0d10
2027-03-04,api,failed,boot,kernel panic at 0x7f9c44
2027-03-04,web,blocked,,
2027-03-04,legacy,failed,boot,kernel panic at 0x7e55f0
2027-03-05,api,failed,test,test_checkout: got HTTP 503 after 187 ms
2027-03-05,web,failed,test,leak of 4096 bytes in image_cache
2027-03-05,legacy,skipped,,
2027-03-06,api,skipped,,
2027-03-06,web,failed,test,leak of 8192 bytes in image_cache
2027-03-06,legacy,skipped,,
2027-03-07,api,passed,,
2027-03-07,web,failed,fetch,mirror timed out after 30s
2027-03-07,legacy,skipped,,

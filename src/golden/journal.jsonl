{"at":"2027-01-09T15:47:54.972484Z","event":{"swapping":{"file":"deals","old_sha256":"7d8caf5ab3c989ae61d6ef26e90ae1402ce92818eed23cbe09a8ec25b3dfc24e","new_sha256":"a93279d64e723979b847d149b09ad5b7f072dc1b4096174324500fd989e9b51f","new_inode":9978017,"step":{"deals_moved":[{"deal":"d1","from":"ann","to":"bob","company":"acme"},{"deal":"d2","from":"cy","to":"bob","company":"acme-uk"}]},"old_modified":"1799509674941712737","new_access":{"mode":420,"user":0,"group":0}}}}
{"at":"2027-01-09T15:47:54.978114Z","event":{"done":{"deals_moved":[{"deal":"d1","from":"ann","to":"bob","company":"acme"},{"deal":"d2","from":"cy","to":"bob","company":"acme-uk"}]}}}
{"at":"2027-01-09T15:47:54.982050Z","event":{"swapping":{"file":"companies","old_sha256":"e7513a7db9473b09ef711529f739013047cb921f3dae8c66ec6ff21b0e4184ce","new_sha256":"12a9589e398e644824e866d4dceb77f51084e749a346b74766a6d4cb6ff2c236","new_inode":9977893,"step":{"family_finished":{"plan":"q1","plan_sha256":"ea708144e39aa9dd1711bd98e747cae78ad04fda920d4d44f400d6f1f73ebbc8","family":"acme","to":"bob"}},"old_modified":"1799509674941575961","new_access":{"mode":420,"user":0,"group":0}}}}

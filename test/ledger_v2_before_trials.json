{"stet_version":2,"rollouts":[{"version":{"number":3,"checksum":"6b23c0d5f35d1b11"},"copied":0,"saved_at":"2027-01-08T17:35:29.543802Z","waves":[{"branches":["a","b"],"required":1,"halt_at":1,"roll_back_at":2},{"branches":["c"],"required":1,"halt_at":1,"roll_back_at":2}],"open_waves":2,"state":"active","accepted":["a","b","c"],"rejected":{}},{"version":{"number":4,"checksum":"3f39d5c348e5b79d"},"copied":0,"saved_at":"2027-01-08T17:35:31.876210Z","waves":[{"branches":["a","b"],"required":1,"halt_at":1,"roll_back_at":2},{"branches":["c"],"required":1,"halt_at":1,"roll_back_at":2}],"open_waves":2,"state":{"rolled_back":{"reissue":5}},"accepted":["a"],"rejected":{}},{"version":{"number":5,"checksum":"3f39d5c348e5b79d"},"copied":1,"saved_at":"2027-01-08T17:35:33.056732Z","waves":[{"branches":["a","b"],"required":1,"halt_at":1,"roll_back_at":2},{"branches":["c"],"required":1,"halt_at":1,"roll_back_at":2}],"open_waves":1,"state":{"rolled_back":"operator"},"accepted":[],"rejected":{}},{"version":{"number":6,"checksum":"a9f51566bd6705f7"},"copied":0,"saved_at":"2027-01-08T17:35:34.216730Z","waves":[{"branches":["a","b"],"required":1,"halt_at":1,"roll_back_at":2},{"branches":["c"],"required":1,"halt_at":1,"roll_back_at":2}],"open_waves":1,"state":{"halted":"rejections"},"accepted":["a"],"rejected":{"b":"dear"}}],"retired":2,"past":{"records":[[2,{"version":{"number":2,"checksum":"df7e70e5021544f4"},"original":2,"accepted":["a","b","c"],"unanswered":[]}]]}}
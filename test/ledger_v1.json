{"rollouts":[{"version":{"number":3,"checksum":"6b23c0d5f35d1b11"},"saved_at":"2027-01-08T16:44:48.872361Z","waves":[{"branches":["a","b"],"required":1,"halt_at":1,"roll_back_at":2}],"open_waves":1,"state":"active","accepted":["a","b"],"rejected":{}},{"version":{"number":4,"checksum":"6b23c0d5f35d1b11"},"saved_at":"2027-01-08T16:44:49.680061Z","waves":[{"branches":["a","b"],"required":1,"halt_at":1,"roll_back_at":2}],"open_waves":1,"state":{"rolled_back":"operator"},"accepted":["a"],"rejected":{}},{"version":{"number":5,"checksum":"6b23c0d5f35d1b11"},"saved_at":"2027-01-08T16:44:50.590497Z","waves":[{"branches":["a","b"],"required":1,"halt_at":1,"roll_back_at":2}],"open_waves":1,"state":{"halted":"rejections"},"accepted":["a"],"rejected":{"b":"dear"}}],"retired":2,"fallbacks":{"a":{"number":2,"checksum":"df7e70e5021544f4"},"b":{"number":1,"checksum":"559aead08264d579"}}}

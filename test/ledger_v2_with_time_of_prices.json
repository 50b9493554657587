{"stet_version":2,"rollouts":[{"version":{"number":1,"checksum":"559aead08264d579"},"copied":0,"saved_at":"2027-01-09T00:27:59.556813Z","waves":[{"branches":["a","b"],"required":2,"halt_at":1,"roll_back_at":2,"trial_seconds":60},{"branches":["c"],"required":1,"halt_at":1,"roll_back_at":2,"trial_seconds":0}],"open_waves":1,"state":"active","accepted":["a"],"rejected":{},"trials":{"a":{"running":"2027-01-09T00:28:00.479202Z"}},"is_hurried":false},{"version":{"number":2,"checksum":"df7e70e5021544f4"},"copied":0,"saved_at":"2027-01-09T00:28:01.111291Z","waves":[{"branches":["a","b"],"required":2,"halt_at":1,"roll_back_at":2,"trial_seconds":60},{"branches":["c"],"required":1,"halt_at":1,"roll_back_at":2,"trial_seconds":0}],"open_waves":1,"state":"active","accepted":["a"],"rejected":{},"trials":{"a":{"running":"2027-01-09T00:28:01.980729Z"}},"is_hurried":false},{"version":{"number":3,"checksum":"6b23c0d5f35d1b11"},"copied":0,"saved_at":"2027-01-09T00:28:02.616711Z","waves":[{"branches":["a","b"],"required":2,"halt_at":1,"roll_back_at":2,"trial_seconds":60},{"branches":["c"],"required":1,"halt_at":1,"roll_back_at":2,"trial_seconds":0}],"open_waves":1,"state":{"rolled_back":"operator"},"accepted":["a"],"rejected":{"b":"dear"},"trials":{"a":{"running":"2027-01-09T00:28:03.484524Z"}},"is_hurried":true},{"version":{"number":4,"checksum":"df7e70e5021544f4"},"copied":2,"saved_at":"2027-01-09T00:28:04.474692Z","waves":[{"branches":["a","b"],"required":2,"halt_at":1,"roll_back_at":2,"trial_seconds":60},{"branches":["c"],"required":1,"halt_at":1,"roll_back_at":2,"trial_seconds":0}],"open_waves":1,"state":"active","accepted":[],"rejected":{},"trials":{},"is_hurried":false}],"retired":0,"past":{"records":[]},"leftovers":{"6b23c0d5f35d1b11":"1799454482459278664"}}
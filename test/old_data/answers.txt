/sites/066490324118389fb9b65eafac81700a {"id":"066490324118389fb9b65eafac81700a","name":"Depot","loop_tolerance_mm":2.00,"reference_tolerance_mm":1.00}
/sites/066490324118389fb9b65eafac81700a/points {"references":[{"name":"A","height_mm":1000.00,"retired":false},{"name":"B","height_mm":1200.00,"retired":false},{"name":"C","height_mm":900.00,"retired":false}],"monitoring":[{"name":"P","replaced_at":[]},{"name":"Q","replaced_at":[]}]}
/sites/066490324118389fb9b65eafac81700a/rounds {"items":[{"id":"06649032414718a6b6543f00d03b7fda","status":"accepted","surveyed_at":"2026-01-01T09:00:00.000Z","uploaded_by":"eve","uploaded_at":"2027-01-08T14:59:01.471Z"},{"id":"06649032416e286d4fd4b168bea36966","status":"accepted","surveyed_at":"2026-01-31T09:00:00.000Z","uploaded_by":"eve","uploaded_at":"2027-01-08T14:59:01.481Z"},{"id":"06649032418d683d949f882b86e38572","status":"pending","surveyed_at":"2026-03-02T09:00:00.000Z","uploaded_by":"eve","uploaded_at":"2027-01-08T14:59:01.489Z"}],"next":null}
/sites/066490324118389fb9b65eafac81700a/rounds/06649032414718a6b6543f00d03b7fda {"id":"06649032414718a6b6543f00d03b7fda","status":"accepted","surveyed_at":"2026-01-01T09:00:00.000Z","uploaded_by":"eve","uploaded_at":"2027-01-08T14:59:01.471Z","checks":{"loop_tolerance_mm":2.00,"reference_tolerance_mm":1.00,"loops":[{"closes":true,"length_m":250.00,"misclosure_mm":0.00,"allowed_mm":1.00,"corrections_mm":[0.00,0.00,0.00,0.00,0.00]}],"loop_conflicts":[],"references":{"A":"stable","B":"stable","C":"stable"},"reference_pairs":[{"from":"A","to":"B","difference_mm":0.00},{"from":"A","to":"C","difference_mm":0.00},{"from":"B","to":"C","difference_mm":0.00}],"heights_mm":{"P":500.00,"Q":600.00,"B":1200.00,"C":900.00,"A":1000.00},"without_height":[]}}
/sites/066490324118389fb9b65eafac81700a/rounds/06649032416e286d4fd4b168bea36966 {"id":"06649032416e286d4fd4b168bea36966","status":"accepted","surveyed_at":"2026-01-31T09:00:00.000Z","uploaded_by":"eve","uploaded_at":"2027-01-08T14:59:01.481Z","checks":{"loop_tolerance_mm":2.00,"reference_tolerance_mm":10.00,"loops":[{"closes":true,"length_m":250.00,"misclosure_mm":0.00,"allowed_mm":1.00,"corrections_mm":[0.00,0.00,0.00,0.00,0.00]}],"loop_conflicts":[],"references":{"A":"stable","B":"stable","C":"stable"},"reference_pairs":[{"from":"A","to":"B","difference_mm":-9.00},{"from":"A","to":"C","difference_mm":0.00},{"from":"B","to":"C","difference_mm":9.00}],"heights_mm":{"P":500.00,"Q":600.00,"B":1194.00,"C":903.00,"A":1003.00},"without_height":[]}}
/sites/066490324118389fb9b65eafac81700a/rounds/06649032418d683d949f882b86e38572 {"id":"06649032418d683d949f882b86e38572","status":"pending","surveyed_at":"2026-03-02T09:00:00.000Z","uploaded_by":"eve","uploaded_at":"2027-01-08T14:59:01.489Z","checks":{"loop_tolerance_mm":2.00,"reference_tolerance_mm":1.00,"loops":[{"closes":true,"length_m":250.00,"misclosure_mm":0.00,"allowed_mm":1.00,"corrections_mm":[0.00,0.00,0.00,0.00,0.00]}],"loop_conflicts":[],"references":{"A":"stable","B":"stable","C":"stable"},"reference_pairs":[{"from":"A","to":"B","difference_mm":0.00},{"from":"A","to":"C","difference_mm":0.00},{"from":"B","to":"C","difference_mm":0.00}],"heights_mm":{"P":500.00,"Q":600.00,"B":1200.00,"C":900.00,"A":1000.00},"without_height":[]}}
/sites/066490324118389fb9b65eafac81700a/approvals {"items":[{"revision":1,"decision":{"action":"set_triggers","settlement_mm":{"amber":10.00,"red":20.00},"rate_mm_per_30_days":{"amber":3.00,"red":6.00},"tilt_mm_per_m":{"amber":1.00,"red":2.00},"spans":[{"from":"P","to":"Q","distance_m":6.00}]},"note":"","approved_by":"eve","approved_at":"2027-01-08T14:59:01.467Z","loop_tolerance_mm":2.00,"reference_tolerance_mm":1.00},{"revision":2,"decision":{"action":"accept_round","round":"06649032414718a6b6543f00d03b7fda"},"note":"","approved_by":"eve","approved_at":"2027-01-08T14:59:01.476Z","loop_tolerance_mm":2.00,"reference_tolerance_mm":1.00},{"revision":3,"decision":{"action":"accept_round","round":"06649032416e286d4fd4b168bea36966"},"note":"","approved_by":"eve","approved_at":"2027-01-08T14:59:01.485Z","loop_tolerance_mm":2.00,"reference_tolerance_mm":10.00}],"next":null}
/sites/066490324118389fb9b65eafac81700a/settlement {"revision":3,"points":{"P":[{"surveyed_at":"2026-01-01T09:00:00.000Z","round":"06649032414718a6b6543f00d03b7fda","marker":1,"height_mm":500.00,"settlement_mm":0.00},{"surveyed_at":"2026-01-31T09:00:00.000Z","round":"06649032416e286d4fd4b168bea36966","marker":1,"height_mm":500.00,"settlement_mm":0.00}],"Q":[{"surveyed_at":"2026-01-01T09:00:00.000Z","round":"06649032414718a6b6543f00d03b7fda","marker":1,"height_mm":600.00,"settlement_mm":0.00},{"surveyed_at":"2026-01-31T09:00:00.000Z","round":"06649032416e286d4fd4b168bea36966","marker":1,"height_mm":600.00,"settlement_mm":0.00}]}}
/sites/066490324118389fb9b65eafac81700a/alerts {"revision":3,"level":"green","unmeasured":0,"pending_rounds":1,"triggers":{"settlement_mm":{"amber":10.00,"red":20.00},"rate_mm_per_30_days":{"amber":3.00,"red":6.00},"tilt_mm_per_m":{"amber":1.00,"red":2.00},"spans":[{"from":"P","to":"Q","distance_m":6.00}]},"measures":[{"kind":"settlement","point":"P","value":0.00,"level":"green","round":"06649032416e286d4fd4b168bea36966","surveyed_at":"2026-01-31T09:00:00.000Z","stale":false,"doubtful":false},{"kind":"settlement","point":"Q","value":0.00,"level":"green","round":"06649032416e286d4fd4b168bea36966","surveyed_at":"2026-01-31T09:00:00.000Z","stale":false,"doubtful":false},{"kind":"rate","point":"P","value":0.00,"level":"green","round":"06649032416e286d4fd4b168bea36966","surveyed_at":"2026-01-31T09:00:00.000Z","stale":false,"doubtful":false},{"kind":"rate","point":"Q","value":0.00,"level":"green","round":"06649032416e286d4fd4b168bea36966","surveyed_at":"2026-01-31T09:00:00.000Z","stale":false,"doubtful":false},{"kind":"tilt","from":"P","to":"Q","differential_mm":0.00,"value":0.00,"level":"green","round":"06649032416e286d4fd4b168bea36966","surveyed_at":"2026-01-31T09:00:00.000Z","stale":false,"doubtful":false}]}

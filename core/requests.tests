fn ask(tenant: TenantId, through: Lsn, take reason: Reason) -> CheckpointRequest {
  CheckpointRequest { tenant, through, reason }
}

test "a tenant's one request has the furthest LSN and the first reason, in either order" {
  reasons: List<Reason> = [:unreadable("why"), :quota, :space, :cheaper]
  (a, b) = (each(0..4), each(0..4))
  (x, y) = each((10, 20), (20, 10), (20, 20))
  expect one_each([ask(7, x, reasons[a]), ask(3, 99, :cheaper), ask(7, y, reasons[b])])
    == [ask(7, 20, reasons[min(a, b)]), ask(3, 99, :cheaper)]
}

test "of two unreadable records, the further gives the reason" {
  (near, far) = (ask(1, 10, :unreadable("near")), ask(1, 20, :unreadable("far")))
  expect one_each([near, far]) == [far] and one_each([far, near]) == [far]
}

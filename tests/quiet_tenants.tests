// `recover` and `reclaim` read in proportion to what they return or copy.

import random
import tenantlog { Options, SharedLog }
import ../simulated_disk { SimulatedDisk, Usage }
import ../storage { Storage }
import ./helpers { drain, recovered, recovered_with_lsns, write }

with Storage = SimulatedDisk.new()

const busy: u32 = 999

fn short_record(tenant: Int, round: Int) -> Text { "{tenant.zero_pad(3)}.{round.zero_pad(4)}" }

fn run_round(edit log: SharedLog, round: Int) {
  for tenant in 0..100 { _ = log.append(u32(tenant), short_record(tenant, round)) }
  log.checkpoint(busy, write(edit log, busy, "x".repeat(20_000)))
  expect log.reclaim(_ => 50 << 20).requests.is_empty()
}

test "a hundred tenants that write 8 bytes in every segment stay cheap to recover and to copy" {
  set_time_limit(300s)
  var log = tenantlog.open(Options { segment_size: 20_000, max_age: 80_000 })
  for round in 0..500 { run_round(edit log, round) }

  Storage.usage = Usage {}
  for tenant in 0..100 {
    expect recovered_with_lsns(log, u32(tenant))
      == List.filled_by(500, round => (9 * round + 9, short_record(tenant, round)))
  }

  expect Storage.usage.bytes_read < 5_000_000

  Storage.usage = Usage {}
  for round in 500..600 { run_round(edit log, round) }
  expect Storage.usage.bytes_read < 150_000_000
}

// Each record takes 9 bytes, so this allows 180 for finding and reading it.
const max_ratio = 20

test "however records are spread over tenants and time, no call reads out of proportion" (
  seed: u64,
) {
  set_time_limit(120s)
  var rng = random.new(seed)
  tenant_count = 1 << rng.between(2, 9)
  chance = 1.0 / F64(rng.between(1, 3))
  var log = tenantlog.open(Options {
    segment_size: 2000,
    max_age: if rng.chance(0.3) { 1 << 40 } else { rng.between(1, 20_000) },
    disk_limit: if rng.chance(0.5) { 1 << 40 } else { none },
  })

  var written = List.filled(tenant_count, List<Text>())
  for round in 0..4 + 512 / tenant_count {
    for tenant, edit records in written {
      if not rng.chance(chance) { continue }
      records.push(short_record(tenant, round))
      _ = log.append(u32(tenant), short_record(tenant, round))
    }

    drain(edit log)
    if rng.chance(0.8) {
      log.checkpoint(busy, write(edit log, busy, "x".repeat(2000)))
    }

    Storage.usage = Usage {}
    copied = log.reclaim(_ => none).bytes_copied
    expect Storage.usage.bytes_read <= max_ratio * copied
  }

  for tenant, records in written {
    Storage.usage = Usage {}
    expect recovered(log, u32(tenant)) == records
    expect Storage.usage.bytes_read <= max_ratio * 9 * records.size
  }
}

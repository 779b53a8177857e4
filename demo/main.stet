// A day at a firm that hosts 300 clients' databases, each of which is just a balance. Client 0 is
// busy all day. The rest post one payment in the morning, and then go quiet. At night, some
// of them run imports that would fill the disk.

import tenantlog { Full, Lsn, Options, OverQuota, SharedLog }
import ../simulated_disk { SimulatedDisk, Usage }
import ../storage { Storage }

const client_count = 300
const options = Options { batch_size: 16 << 10, segment_size: 64 << 10, max_age: 128 << 10 }

// A checkpoint. A real database would keep it in its own files.
data Snapshot { balance: Int = 0, lsn: Lsn = 0 }

data Client { balance: Int = 0, saved: Snapshot = Snapshot {} }

// Every tenth quiet client has so little data that saving it is cheaper than copying a record.
fn checkpoint_cost(id: u32) -> Size {
  if id > 0 and id % 10 == 0 { 4 } else { 8 << 10 }
}

fn post(edit log: SharedLog, edit clients: [Client], id: u32, amount: u32) {
  _ = log.append(id, u64(amount).le_bytes())
  clients[id].balance += amount
}

// Flushes and reclaims, and takes the checkpoints that the log asks for.
fn settle(edit log: SharedLog, edit clients: [Client]) -> tenantlog.Reclaimed {
  while log.has_waiting() { _ = log.flush() }
  reclaimed = log.reclaim(id => checkpoint_cost(id))
  for request in reclaimed.requests {
    // The snapshot has to be durable before the log hears of it.
    edit client = clients[request.tenant]
    client.saved = Snapshot { balance: client.balance, lsn: log.status(request.tenant).durable }
    log.checkpoint(request.tenant, client.saved.lsn)
  }

  reclaimed
}

fn work(edit clients: [Client]) {
  var log = tenantlog.open(options)
  for _ in 0..10_000 { post(edit log, edit clients, 0, 1) }
  for id in 1..client_count { post(edit log, edit clients, u32(id), u32(id * 100)) }
  Console.print(
    "Client 0 queued 10,000 records first, yet one flush served {log.flush().size} clients."
  )

  for hour in 9..=16 {
    for _ in 0..8000 { post(edit log, edit clients, 0, 1) }
    reclaimed = settle(edit log, edit clients)
    Console.print(
      "{hour.zero_pad(2)}:00  bytes copied: {reclaimed.bytes_copied}, "
        + "checkpoints asked for: {reclaimed.requests.size}, "
        + "segments deleted: {reclaimed.segments_deleted}"
    )
  }
}

// Posts payments until the log refuses one.
fn run_import(edit log: SharedLog, edit clients: [Client], id: u32) {
  loop {
    post(edit log, edit clients, id, 1) catch refusal {
      if refusal is not (OverQuota(_) | Full(_)) { fail refusal }
      Console.print("Client {id} is refused: {refusal}.")
      return
    }
  }
}

fn work_at_night(edit clients: [Client]) {
  Console.print("At night, the log has a limit of 256 KiB, and each client a quota of 64 KiB.")
  var log = tenantlog.open(Options { ..options, quota: 64 << 10, disk_limit: 256 << 10 })
  make_room(edit log, edit clients)
  for id in 1..=4 { run_import(edit log, edit clients, u32(id)) }

  usage = log.usage()
  large = usage.tenants.filter(holding => holding.bytes > 1000).map(holding => holding.tenant)
  Console.print(
    "{usage.on_disk} bytes are on the disk and {usage.waiting} wait, mostly for clients {large}."
  )
  make_room(edit log, edit clients)
  post(edit log, edit clients, 4, 1)
  Console.print("Client 4 can post again.")
  log.close()
}

fn make_room(edit log: SharedLog, edit clients: [Client]) {
  loop {
    requests = settle(edit log, edit clients).requests
    if requests.is_empty() { break }
    for request in requests {
      Console.print("  Client {request.tenant} checkpoints, for the reason `{request.reason}`.")
    }
  }

  Console.print("  That leaves {log.usage().on_disk} bytes on the disk.")
}

fn recover_balance(log: SharedLog, id: u32, saved: Snapshot) -> Int {
  var balance = saved.balance
  log.recover(id, saved.lsn, (_, record) => { balance += Int(record.load_le64(0)) })
  balance
}

fn main() {
  var disk = SimulatedDisk.new(), clients = List.filled(client_count, Client {})
  with Storage = edit disk { work(edit clients) }

  disk.cut_power()
  Console.print("The power fails, with segments {disk.segments()} on the disk.")

  disk.usage = Usage {}
  balance = with Storage = edit disk {
    recover_balance(tenantlog.open(options), 7, clients[7].saved)
  }

  Console.print(
    "Client 7 gets back its balance of {balance} from segments {disk.usage.segments_read.keys()}."
  )

  with Storage = edit disk { work_at_night(edit clients) }

  var right = 0
  with Storage = edit disk {
    log = tenantlog.open(options)
    for id, client in clients {
      if recover_balance(log, u32(id), client.saved) == client.balance { right += 1 }
    }
  }

  Console.print("{right} of {client_count} balances are right.")
}

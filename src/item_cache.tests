type Owner = Int where 0 <= it < 3

// Small keys share pages, and any others compete for their slots.
type Key = small(u8) | any(Int)

type Action = write(Owner, Key, Int) | remove(Owner, Key) | evict(Owner)

fn Key.value(self) -> Int {
  match self {
    :small(key) => key
    :any(key) => key
  }
}

test "what's cached is what its own tenant wrote last, and is counted exactly" (
  capacity: u8,
  actions: List<Action>,
) {
  var cache = ItemCache<Int>.new(capacity, 0), tenants = [no_tenant; 3]
  var written = List.filled(3, Map<Int, Int>()), keys = Set<Int>()
  for action in actions {
    match action {
      :write(owner, key, item) => {
        cache.write(edit tenants[owner], key.value(), item)
        written[owner][key.value()] = item
        keys.add(key.value())
      }
      :remove(owner, key) => {
        cache.remove(tenants[owner], key.value())
        _ = written[owner].swap_remove(key.value())
      }
      :evict(owner) => {
        cache.evict(replace(edit tenants[owner], no_tenant))
        written[owner].clear()
      }
    }

    for owner, tenant in tenants {
      cached = keys.filter(key => cache.get(tenant, key) is not none)
      for key in cached { expect cache.get(tenant, key) == written[owner].get(key) }
      expect cache.size_of(tenant) == cached.size
    }
  }
}

test "a run of keys as long as the capacity is all cached, in any lane" {
  capacity = each(1, 64, 200)
  var cache = ItemCache<Int>.new(capacity, 0), tenant = no_tenant
  for _ in 0..each(1..lane_count) { tenant = cache.admit() }
  for key in 0..capacity { cache.offer(tenant, key, -key) }
  for key in 0..capacity { expect cache.get(tenant, key) == -key }
}

test "a lane is reused once its tenant leaves, and has none of that tenant's items" {
  var cache = ItemCache<Int>.new(64, 0)
  tenants = List.filled_by(lane_count - 1, _ => cache.admit())
  expect not tenants.has(no_tenant) and cache.admit() == no_tenant

  cache.offer(tenants[5], 1, 10)
  cache.evict(tenants[5])
  newcomer = cache.admit()
  cache.offer(newcomer, 2, 20)
  expect cache.get(newcomer, 1) is none and cache.get(newcomer, 2) == 20
}

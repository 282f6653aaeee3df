// The cache described as a map of copies for each lane, with no pages or slots.

part of item_cache

// Each lane's pages have exactly its copies, and it counts them.
internal spec fn ItemCache.is_sound(self) -> Bool {
  @copies.size == lane_count
    and @items.size == @pages.size * page_size
    and @lanes[0].tenant == no_tenant
    and not @is_vacant(0)
    and @copies[0].size() == 0
    and (every lane in 0..lane_count {
      @lanes[lane].tenant % lane_count == lane
        and @lanes[lane].size == @copies[lane].size()
        and (not @is_vacant(lane) or @copies[lane].size() == 0)
    })
    and (every page in @pages { page.tenant <= @lanes[page.tenant % lane_count].tenant })
    and every lane in 0..lane_count {
      every key: Int { identical(@found(lane, key), @copies[lane].get(key)) }
    }
}

internal spec fn ItemCache.is_vacant(self, lane: Int) -> Bool {
  0 <= lane < lane_count and has_bit32(@vacant_lanes, lane)
}

// Whether the cache is sound, and this is no_tenant or one that has been admitted and hasn't left.
internal spec fn ItemCache.serves(self, tenant: Tenant) -> Bool {
  @is_sound()
    and @lanes[tenant % lane_count].tenant == tenant
    and not @is_vacant(tenant % lane_count)
}

internal spec fn ItemCache.copies_of(self, tenant: Tenant) -> SpecMap<Int, Item> {
  @copies.get(tenant % lane_count) else SpecMap<Int, Item>()
}

// Whether every lane but this tenant's is as it was.
internal spec fn ItemCache.spares_others(self, before: ItemCache<Item>, tenant: Tenant) -> Bool {
  @is_sound() and before.copies.size == lane_count and every lane in 0..lane_count {
    if lane != tenant % lane_count {
      @lanes[lane].tenant == before.lanes[lane].tenant
        and @is_vacant(lane) == before.is_vacant(lane)
        and identical(@copies[lane], before.copies[lane])
    }
  }
}

// Whether a tenant's copy of this key is now `item`, or it has none, and nothing else has changed.
internal spec fn ItemCache.has_noted(
  self,
  before: ItemCache<Item>,
  tenant: Tenant,
  key: Int,
  item: Item?,
) -> Bool {
  now = @copies_of(tenant)
  @serves(tenant)
    and @spares_others(before, tenant)
    and (not now.has(key) or identical(now.get(key), item))
    and every other: Int {
      other == key or identical(now.get(other), before.copies_of(tenant).get(other))
    }
}

// Whether a handle that was tenant `was` may now be `tenant`. It goes without only if it has to.
internal spec fn ItemCache.can_move(self, was: Tenant, tenant: Tenant) -> Bool {
  if was != no_tenant { return tenant == was }
  if tenant == no_tenant { @vacant_lanes == 0 } else { @is_vacant(tenant % lane_count) }
}

internal spec fn ItemCache.has_admitted(self, before: ItemCache<Item>, tenant: Tenant) -> Bool {
  not before.is_sound()
    or (before.can_move(no_tenant, tenant) and @serves(tenant) and @spares_others(before, tenant))
}

// Whether a change through a handle has reached the cache, so that no stale copy is left.
internal spec fn ItemCache.has_written(
  self,
  before: ItemCache<Item>,
  was: Tenant,
  tenant: Tenant,
  key: Int,
  item: Item?,
) -> Bool {
  not before.serves(was) or (before.can_move(was, tenant) and @has_noted(before, tenant, key, item))
}

internal spec fn ItemCache.has_removed(
  self,
  before: ItemCache<Item>,
  tenant: Tenant,
  key: Int,
) -> Bool {
  not before.serves(tenant) or @has_noted(before, tenant, key, none)
}

// Whether a read has given the copy if there was one, and has cached nothing but its own answer.
internal spec fn ItemCache.has_read(
  self,
  before: ItemCache<Item>,
  tenant: Tenant,
  key: Int,
  item: Item?,
) -> Bool {
  copies = before.copies_of(tenant)
  not before.serves(tenant)
    or (@has_noted(before, tenant, key, item)
      and (not copies.has(key) or identical(item, copies.get(key))))
}

// Whether the tenant's lane is free for another, and no other has changed.
internal spec fn ItemCache.has_evicted(self, before: ItemCache<Item>, tenant: Tenant) -> Bool {
  @spares_others(before, tenant) and (tenant == no_tenant or @is_vacant(tenant % lane_count))
}

// What a lane's pages have for a key.
spec fn ItemCache.found(self, lane: Int, key: Int) -> Item? {
  if not 0 <= lane < lane_count { return none }
  slot = slot_of(@lanes[lane].first_slot, @pages.size, number_of(key))
  page = try @pages.get(slot)
  if page.tenant != @lanes[lane].tenant or page.number != number_of(key) { return none }
  if not has_bit(page.present, offset_of(key)) { return none }
  @items.get(slot * page_size + offset_of(key))
}

// Nothing depends on which slot this is, but only on its being the same each time.
spec fn slot_of(first_slot: Int, slots: Int, number: Int) -> Int {
  opaque

  offset = if number < slots {
    number
  } else {
    ((number * scatter_factor).floor_mod(1 << 64) * slots) >> 64
  }

  if first_slot + offset < slots { first_slot + offset } else { first_slot + offset - slots }
}

spec fn number_of(key: Int) -> Int { key.floor_mod(1 << 64) / page_size }

spec fn offset_of(key: Int) -> Int { key.floor_mod(page_size) }

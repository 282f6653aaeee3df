// Copies of the items of arrays and maps, so that most reads don't have to search the cells.
//
// Each handle that's written to becomes a tenant, and tells the cache of every change that it
// makes. The cache has pages of 64 neighboring keys. A page has just one slot where it can go, and
// goes uncached if that's in use. The cells always have every item, so that only costs time.

part cache_rules

import ./ledger { replaced }
import ./memory { resident_list }

const page_bits = 6
const page_size = 1 << page_bits

// Tenants are in lanes, and the first lane is kept empty, for no_tenant.
internal const lane_count = 32

// Its remainder by lane_count is its lane. No number is used twice, so when a tenant leaves, its
// pages are free without being visited.
internal type Tenant = u64

internal const no_tenant: Tenant = 0

// `first_slot` is where its page 0 goes, and `size` is how many of its items are cached.
type Lane { tenant: Tenant, first_slot: u64, size: Size = 0 }

// `present` has a bit for each key whose item is cached.
type Page { tenant: Tenant = no_tenant, number: u64 = 0, present: u64 = 0 }

internal type ItemCache<Item: Plain> {
  pages: List<Page>,
  items: List<Item>,
  lanes: [Lane; lane_count],
  // A bit for each lane.
  vacant_lanes: u32 = ~u32(1),
  // The items that each lane has cached, by key.
  copies: ProofOnly<List<SpecMap<Int, Item>>>,
}

// Makes a cache that has room for `capacity` items, if their keys are close together.
internal fn ItemCache.new(capacity: Size, blank: Item) -> ItemCache<Item> {
  claim result.is_sound() and every lane in 1..lane_count { result.is_vacant(lane) }

  slots = capacity / page_size + 1
  var lanes = [Lane { tenant: no_tenant, first_slot: 0 }; lane_count]

  // Each lane starts halfway along the longest gap that the earlier ones left.
  for lane in 1..lane_count {
    invariant every each in 0..lane { lanes[each].tenant == each and lanes[each].size == 0 }

    first_slot = u64(lane - 1).reverse_bits().mul_high(u64(slots))
    lanes[lane] = Lane { tenant: u64(lane), first_slot }
  }

  ItemCache {
    pages: resident_list(slots, Page {}),
    items: resident_list(slots * page_size, blank),
    lanes,
    copies: proof_only(range_list(0, lane_count).map(_ => SpecMap<Int, Item>())),
  }
}

// Returns none if the item isn't cached.
internal inline fn ItemCache.get(self, tenant: Tenant, key: Int) -> Item? {
  claim if @serves(tenant) { identical(result, @copies_of(tenant).get(key)) }

  slot = @slot_for(tenant, key)
  page = @pages[slot]
  item = @items[item_index(slot, key)]
  if page.is_for(tenant, key) & (page.present & bit_for(key) != 0) { item } else { none }
}

// How many of a tenant's items are cached. If that's all of them, any other key is absent.
internal fn ItemCache.size_of(self, tenant: Tenant) -> Size {
  claim if @serves(tenant) { result == @copies_of(tenant).size() }

  @lanes[tenant % lane_count].size
}

// Records a write. A handle that isn't yet a tenant becomes one, if a lane is vacant.
internal inline fn ItemCache.write(edit self, edit tenant: Tenant, key: Int, item: Item) {
  claim @has_written(old self, old tenant, tenant, key, item)

  if tenant == no_tenant { tenant = @admit() }
  @offer(tenant, key, item)
}

// Caches an item, unless its slot has another page that's still wanted.
internal inline fn ItemCache.offer(edit self, tenant: Tenant, key: Int, item: Item) {
  claim if (old self).serves(tenant) { @has_noted(old self, tenant, key, item) }

  if tenant == no_tenant { return }
  slot = @slot_for(tenant, key)
  edit page = @pages[slot]
  if not page.is_for(tenant, key) {
    if page.present != 0 and @lanes[page.tenant % lane_count].tenant == page.tenant { return }
    page = Page { tenant, number: page_number(key) }
  }

  @lanes[tenant % lane_count].size += Int(page.present & bit_for(key) == 0)
  page.present |= bit_for(key)
  @items[item_index(slot, key)] = item
  @copies =
    proof_only(replaced(@copies, tenant % lane_count, @copies_of(tenant).with_entry(key, item)))
}

internal fn ItemCache.remove(edit self, tenant: Tenant, key: Int) {
  claim if (old self).serves(tenant) { @has_noted(old self, tenant, key, none) }

  edit page = @pages[@slot_for(tenant, key)]
  if page.is_for(tenant, key) and page.present & bit_for(key) != 0 {
    page.present &= ~bit_for(key)
    @lanes[tenant % lane_count].size -= 1
    @copies = proof_only(replaced(@copies, tenant % lane_count, @copies_of(tenant).without(key)))
  }
}

// Returns a new tenant, or no_tenant if every lane is taken.
internal fn ItemCache.admit(edit self) -> Tenant {
  spec was_sound = (old self).is_sound()
  claim if was_sound {
    (old self).can_move(no_tenant, result) and @spares_others(old self, result)
  }

  claim if was_sound {
    @serves(result) and @copies_of(result).size() == 0 and (old self).copies_of(result).size() == 0
  }

  if @vacant_lanes == 0 { return no_tenant }
  lane = @vacant_lanes.trailing_zeros()
  @vacant_lanes &= @vacant_lanes - 1
  @lanes[lane].tenant
}

// Forgets all of a tenant's items at once.
internal fn ItemCache.evict(edit self, tenant: Tenant) {
  claim if (old self).serves(tenant) { @has_evicted(old self, tenant) }

  if tenant == no_tenant { return }
  lane = Int(tenant % lane_count)
  @lanes[lane].tenant += lane_count
  @lanes[lane].size = 0
  @vacant_lanes |= u32(1) << lane
  @copies = proof_only(replaced(@copies, lane, SpecMap<Int, Item>()))
}

// Small keys have their pages in order, so that they never collide. The others are scattered.
inline fn ItemCache.slot_for(self, tenant: Tenant, key: Int) -> Int {
  claim result == slot_of(@lanes[tenant % lane_count].first_slot, @pages.size, number_of(key))

  slots = u64(@pages.size)
  number = page_number(key)
  offset = if number < slots { number } else { (number *% scatter_factor).mul_high(slots) }
  slot = @lanes[tenant % lane_count].first_slot + offset
  Int(if slot < slots { slot } else { slot - slots })
}

const scatter_factor: u64 = 0x9e37_79b9_7f4a_7c15

fn Page.is_for(self, tenant: Tenant, key: Int) -> Bool {
  (@tenant == tenant) & (@number == page_number(key))
}

fn page_number(key: Int) -> u64 {
  claim result == number_of(key)

  u64.wrap(key) >> page_bits
}

fn bit_for(key: Int) -> u64 { u64(1) << (key & (page_size - 1)) }

fn item_index(slot: Int, key: Int) -> Int {
  claim result == slot * page_size + offset_of(key)

  slot * page_size + (key & (page_size - 1))
}

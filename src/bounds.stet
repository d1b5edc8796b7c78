// Lemmas that bound what the pool adds up, to show that a book with safe amounts is never refused.
import ./ledger { Ledger }
import ./stocks { Haul, Lot }
import ./totals { grams_at, offer_at, total_caught, total_offered }
import ./units { Rate }

pub proof fn supply_is_within_offers(books: Ledger, lots: [Lot], rate: Rate) {
  require lots.all_distinct(lot => lot)
  claim lots.sum(lot => books.available(lot) / rate.units) <= total_offered(books.offered)

  within_total(books.unlent.entry_list(), lots, quota => quota.units)
}

pub proof fn demand_is_within_catch(books: Ledger, hauls: [Haul]) {
  require hauls.all_distinct(haul => haul)
  claim hauls.sum(haul => grams_at(books.uncovered, haul)) <= total_caught(books.caught)

  within_total(books.caught.entry_list(), hauls, kg => kg.units)
}

pub proof fn fees_fit(books: Ledger) {
  require books.has_safe_amounts()
  claim books.loans.sum(loan => loan.fee.units) <= Int.max_value()

  prove every loan in books.loans { offer_at(books.offered, loan.lot()) > 0 }
  prove every loan in books.loans { loan.fee.units <= 100 * loan.cover.quota.units }

  sum_le(books.loans, loan => loan.fee.units, loan => 100 * loan.cover.quota.units)
}

// The amounts under some of a map's keys add up to no more than all of its amounts.
proof fn within_total<K: Key, V: Copy>(entries: [MapEntry<K, V>], keys: [K], amount: fn(V) -> Int) {
  require keys.all_distinct(key => key), every entry in entries { amount(entry.value) >= 0 }
  claim keys.sum(key => if map_get(entries, key) is some(value) { amount(value) } else { 0 })
    <= entries.sum(entry => amount(entry.value))

  prove every entry in entries {
    keys.sum(key => if entry.key == key { amount(entry.value) } else { 0 }) <= amount(entry.value)
  }

  sum_by_rows_or_columns(
    keys,
    entries,
    (key, entry) => if entry.key == key { amount(entry.value) } else { 0 },
    key => entries.sum(entry => if entry.key == key { amount(entry.value) } else { 0 }),
    entry => keys.sum(key => if entry.key == key { amount(entry.value) } else { 0 }),
  )
}

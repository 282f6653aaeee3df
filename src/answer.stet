// What a cursor says when it's asked for an item. These aren't optionals, since an item may be one.

pub type Answer<Item: Plain> = item(Item) | finished

pub type MapAnswer<Item: Plain> = entry(Int, Item) | finished

// `not_yet` means that the cursor has gone a level down, and has to be asked again.
pub type TreeAnswer<Item: Plain> = item(Item) | not_yet | finished

// Inside the package an entrant goes by a number, so that whatever is kept for each can be a list.

// An entrant's position in the sorted list of all of them.
pub type Id = Size

// An entrant's item, in a list that has one for each. proved.stet claims that this never panics.
pub inline fn by_id<T>(items: [T], id: Id) -> edit T {
  items.get(id) else panic("an id is an entrant's position")
}

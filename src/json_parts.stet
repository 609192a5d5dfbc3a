// The parts of a JSON value. One of another kind has none.

import json { Members, Node }

pub fn items_of(list: Node) -> List<Node> { (list.as_list() else json.no_items).list() }

// This has every copy of a repeated member, where `at` and `get` would find only the last.
pub fn members_of(object: Node) -> Members { object.as_object() else json.no_members }

// Follows which lists and objects are open, to tell whether an event can come next in any document.
// It knows nothing of schemas.

import ./events { Event }

type Container = list | object

// What the stream has to go on with. Where an item or a key may come, so may its container's close.
type Due = value | item | key | piece | nothing

pub type Nesting { open: List<Container> = [], due: Due = :value }
  claim if @due is :item | :key { @open.size > 0 }

pub fn Nesting.new() -> Nesting { Nesting {} }

// Counts the lists and objects that are open.
pub fn Nesting.depth(self) -> Size { @open.size }

// Counts a text that's arriving in pieces too.
pub spec fn Nesting.open_values(self) -> Int {
  @open.size + if @is_in_text() { 1 } else { 0 }
}

pub spec fn Nesting.is_in_text(self) -> Bool { @due is :piece }

pub spec fn Nesting.ids_held(self) -> Int {
  Nesting { open, due: _ } = self
  open.size
}

// Says whether the events so far make one whole value.
pub fn Nesting.is_complete(self) -> Bool { @due is :nothing }

pub fn Nesting.allows(self, event: Event) -> Bool {
  match event {
    :null | :bool(_) | :int(_) | :float(_) | :text(_) => @due is :value | :item
    :open_list | :open_object | :open_text => @due is :value | :item
    :close_list => @due is :item
    :key(_) | :close_object => @due is :key
    :piece(_) | :close_text => @due is :piece
  }
}

pub fn Nesting.advance(edit self, event: Event) {
  proved require @allows(event)

  match event {
    :open_list => @open.push(:list)
    :open_object => @open.push(:object)
    :close_list | :close_object => _ = @open.pop()
    else => {}
  }

  @due = match event {
    :key(_) => :value
    :open_text | :piece(_) => :piece
    else => due_in(@open.last())
  }
}

fn due_in(innermost: Container?) -> Due {
  match innermost {
    some(:list) => :item
    some(:object) => :key
    none => :nothing
  }
}

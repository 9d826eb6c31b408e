// Follows which lists and objects are open, to tell whether an event can come next in any document.
// It knows nothing of schemas.

import ./events { Event }
import ./spec/document { Draft, step_of }

type Container = list | object

// What the stream has to go on with. Where an item or a key may come, so may its container's close.
type Due = value | item | key | piece | nothing

pub type Nesting { open: List<Container> = [], due: Due = :value }
  claim if @due is :item | :key { @open.size > 0 }

pub fn Nesting.new() -> Nesting { Nesting {} }

// Counts the lists and objects that are open.
pub fn Nesting.depth(self) -> Size { @open.size }

// Counts a text that's arriving in pieces too.
pub spec fn Nesting.open_values(self) -> Int {
  @open.size + if @due is :piece { 1 } else { 0 }
}

pub spec fn Nesting.items_held(self) -> Int {
  Nesting { open, due: _ } = self
  open.size
}

// Says that it has had the events of this draft.
pub spec fn Nesting.follows(self, draft: Draft) -> Bool {
  match draft {
    :empty => @due is :value and @open.size == 0
    :whole(_) => @due is :nothing and @open.size == 0
    :inside(outer, :text(_)) => @due is :piece and are_open_in(@open, outer)
    :inside(_, :list(_)) => @due is :item and are_open_in(@open, draft)
    :inside(_, :keyed(_, _)) => @due is :value and are_open_in(@open, draft)
    :inside(outer, :object(_)) =>
      @due is :key and @open.last() == :object and are_open_in(@open[..@open.size - 1], outer)
    :broken => false
  }
}

// Says that the draft wants a value, and that these are its lists and objects.
spec fn are_open_in(open: [Container], draft: Draft) -> Bool {
  match draft {
    :inside(outer, :list(_)) => open.last() == :list and are_open_in(open[..open.size - 1], outer)
    :inside(outer, :keyed(_, _)) =>
      open.last() == :object and are_open_in(open[..open.size - 1], outer)
    else => draft is :empty and open.size == 0
  }
}

// Says whether the events so far make one whole value.
pub fn Nesting.is_complete(self) -> Bool { @due is :nothing }

pub fn Nesting.allows(self, event: Event) -> Bool {
  claim every draft: Draft {
    if @follows(draft) { result == (draft.after(step_of(event)) is not :broken) }
  }

  match event {
    :null | :bool(_) | :int(_) | :float(_) | :text(_) => @due is :value | :item
    :open_list | :open_object | :open_text => @due is :value | :item
    :close_list => @due is :item
    :key(_) | :close_object => @due is :key
    :piece(_) | :close_text => @due is :piece
  }
}

pub fn Nesting.advance(edit self, event: Event) {
  proved require @allows(event)
  claim every draft: Draft {
    if (old self).follows(draft) { @follows(draft.after(step_of(event))) }
  }

  match event {
    :open_list => @open.push(:list)
    :open_object => @open.push(:object)
    :close_list | :close_object => _ = @open.pop()
    else => {}
  }

  @due = match event {
    :key(_) => :value
    :open_text | :piece(_) => :piece
    else => due_in(@open.last())
  }
}

fn due_in(innermost: Container?) -> Due {
  match innermost {
    some(:list) => :item
    some(:object) => :key
    none => :nothing
  }
}

// What a stream of events means, for claims. It builds the whole document, as the package never
// does, and it knows nothing of schemas. None of this is compiled.

import ../events { Event }

pub type Scalar = null | bool(Bool) | int(Int) | float(F64)

pub spec type Value = scalar(Scalar) | text(List<u8>) | list(List<Value>) | object(List<Entry>)

pub spec data Entry { key: Text, value: Value }

// A value that has begun and hasn't ended. An object is `keyed` between a key and its value.
pub spec type Open =
  | text(List<u8>)
  | list(List<Value>)
  | object(List<Entry>)
  | keyed(List<Entry>, Text)

// A document so far. It's broken once it has had an event that no document could have there.
pub spec type Draft = empty | inside(Draft, Open) | whole(Value) | broken

pub type Kind = text | list | object

// An event of any size. A whole list or object is short for all of its events.
pub spec type Step = value(Value) | open(Kind) | close(Kind) | key(Text) | piece(List<u8>)

pub spec fn step_of(event: Event) -> Step {
  match event {
    :null => :value(:scalar(:null))
    :bool(value) => :value(:scalar(:bool(value)))
    :int(value) => :value(:scalar(:int(value)))
    :float(value) => :value(:scalar(:float(value)))
    :text(text) => :value(:text(text.bytes))
    :open_list => :open(:list)
    :close_list => :close(:list)
    :open_object => :open(:object)
    :key(name) => :key(name)
    :close_object => :close(:object)
    :open_text => :open(:text)
    :piece(piece) => :piece(piece.bytes)
    :close_text => :close(:text)
  }
}

pub spec fn Draft.after(self, step: Step) -> Draft {
  match step {
    :value(value) => @with_value(value)
    :open(kind) => if @wants_value() { :inside(self, opened(kind)) } else { :broken }
    :close(kind) => if self is :inside(outer, open) and open.closed(kind) is some(value) {
      outer.with_value(value)
    } else {
      :broken
    }
    :key(key) => if self is :inside(outer, :object(entries)) {
      :inside(outer, :keyed(entries, key))
    } else {
      :broken
    }
    :piece(piece) => if self is :inside(outer, :text(text)) {
      :inside(outer, :text(text + piece))
    } else {
      :broken
    }
  }
}

pub spec fn draft_of(events: [Event]) -> Draft { Draft.empty.after_events(events) }

pub spec fn Draft.after_events(self, events: [Event]) -> Draft {
  last = events.last() else return self
  @after_events(events[..events.size - 1]).after(step_of(last))
}

pub spec fn Draft.after_all(self, steps: [Step]) -> Draft {
  decreases steps.size

  first = steps.first() else return self
  @after(first).after_all(steps[1..])
}

pub spec data Ending { steps: List<Step> }

// Says whether some further events would make it this whole value.
pub spec fn Draft.can_become(self, value: Value) -> Bool {
  opaque

  any ending: Ending { identical(@after_all(ending.steps), :whole(value)) }
}

pub spec fn Draft.wants_value(self) -> Bool {
  self is :empty | :inside(_, :list(_)) | :inside(_, :keyed(_, _))
}

pub spec fn Draft.with_value(self, value: Value) -> Draft {
  match self {
    :empty => :whole(value)
    :inside(outer, open) => if open.with_value(value) is some(next) {
      :inside(outer, next)
    } else {
      :broken
    }
    else => :broken
  }
}

pub spec fn opened(kind: Kind) -> Open {
  match kind {
    :text => :text([])
    :list => :list([])
    :object => :object([])
  }
}

pub spec fn Open.with_value(self, value: Value) -> Open? {
  match self {
    :list(items) => :list(items + [value])
    :keyed(entries, key) => :object(entries + [Entry { key, value }])
    else => none
  }
}

pub spec fn Open.closed(self, kind: Kind) -> Value? {
  match (self, kind) {
    (:text(text), :text) => :text(text)
    (:list(items), :list) => :list(items)
    (:object(entries), :object) => :object(entries)
    else => none
  }
}

// Counts a value and those inside it, to show that a recursion ends.
pub spec fn size_of(value: Value) -> Int {
  claim result >= 1

  match value {
    :list(items) => 1 + items.sum(item => size_of(item))
    :object(entries) => 1 + entries.sum(entry => size_of(entry.value))
    else => 1
  }
}

// How a take-off is saved. Only the code that reads, stores or checks `State.takeoffs` needs this.
import server/store
import ../share/measure { Quantity, quantity_of }
import ./takeoff { Line, Takeoff, baseline_in, working_in }

// `has_typed_baselines` says how the lines were written, and never decides what's a draft. The
// store's rules go by it, and `opened` tells by it that an earlier release saved a draft.
pub data SavedTakeoff {
  lines: List<Line> = [],
  form_order: List<Int> = [],
  has_typed_baselines: Bool = false,
}

pub SavedTakeoff is store.Row { has_typed_baselines as "is_draft" }

pub fn SavedTakeoff.new(take measured: Takeoff, is_draft: Bool = false) -> SavedTakeoff {
  Takeoff { lines, form_order } = take measured
  SavedTakeoff { lines, form_order, has_typed_baselines: is_draft }
}

// An earlier release gave a draft's lines no baselines, so all of its rows count as typed.
pub fn SavedTakeoff.opened(take self, is_draft: Bool = false) -> Takeoff {
  claim working_in(result.lines) == working_in(old @lines)
  claim if old @has_typed_baselines or not is_draft {
    identical(result, Takeoff { lines: old @lines, form_order: old @form_order })
  }

  SavedTakeoff { lines, form_order, has_typed_baselines } = take self
  measured = Takeoff { lines, form_order }
  if is_draft and not has_typed_baselines { measured.settled() } else { measured }
}

pub fn SavedTakeoff.published_total(self) -> Quantity {
  if @has_typed_baselines { 0 } else { @lines.sum(line => quantity_of(line.baseline)) }
}

// Claims use this in place of the one above, since a spec function's sum can't overflow.
pub spec fn published_in(saved: SavedTakeoff) -> Quantity {
  if saved.has_typed_baselines { 0 } else { baseline_in(saved.lines) }
}

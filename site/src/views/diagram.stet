// The single-line diagram of the site, with some breakers open.
import ../rules/isolation { breakers_along }
import ../rules/paths { Reach }
import ../rules/plant { Breaker, Equipment, Rack, sources }
import ../rules/supply { Loss, Supply }
import ./diagram_layout { cord_path, height, place_of, place_of_rack, run_of, width }

// `stray` equipment isn't supplied by a feed, but a battery or a backfeed can make it live.
type Charge = from_a | from_b | from_both | stray | dead

table charge_from(has_a: Bool, has_b: Bool, may_be_live: Bool) -> Charge {
  true  | true  | _     => :from_both
  true  | false | _     => :from_a
  false | true  | _     => :from_b
  false | false | true  => :stray
  false | false | false => :dead
}

fn charge_of(it: Equipment, traced: Supply, hazards: Reach) -> Charge {
  charge_from(traced.from_a.has(it), traced.from_b.has(it), hazards.has(it))
}

// `own` has those of the open breakers that stand out.
pub view Diagram(
  open: [Breaker],
  own: [Breaker],
  serviced: Equipment? = none,
  live_path: List<Equipment>? = none,
  is_editable: Bool = false,
  on.flip: Breaker,
) {
  live traced = Supply(open)
  live hazards = paths.search(sources, open, :either_way)

  <svg class="diagram" viewBox="0 0 {width} {height}" role="group" aria-label="Power diagram">
    for breaker in breakers_along(live_path else []) {
      run = run_of(breaker)
      <path class="live-path" data-tag={breaker.name} d="{run.incoming}{run.outgoing}"/>
    }
    for breaker in Breaker.all {
      run = run_of(breaker)
      beyond = if open.has(breaker) { breaker.to } else { breaker.from }
      <path class="wire {charge_of(breaker.from, @traced, @hazards).name}" d={run.incoming}/>
      <path class="wire {charge_of(beyond, @traced, @hazards).name}" d={run.outgoing}/>
    }
    for rack in Rack.all {
      for pdu in rack.cords() {
        <path class="wire cord {charge_of(pdu, @traced, @hazards).name}" d={cord_path(pdu, rack)}/>
      }
      <RackBox rack={rack} loss={@traced.loss(rack)}/>
    }
    for it in Equipment.all {
      <EquipmentBox
        equipment={it}
        charge={charge_of(it, @traced, @hazards)}
        is_serviced={serviced == it}
        is_live={live_path is not none}
      />
    }
    for breaker in Breaker.all {
      <BreakerSwitch
        breaker={breaker}
        is_open={open.has(breaker)}
        is_own={own.has(breaker)}
        is_editable={is_editable}
        on.flip={if is_editable { on.flip(breaker) }}
      />
    }
  </svg>
}

view EquipmentBox(equipment: Equipment, charge: Charge, is_serviced: Bool, is_live: Bool) {
  (x, y) = place_of(equipment)

  <g class="equipment {charge.name}" transform="translate({x} {y})">
    <rect x="-36" y="-17" width="72" height="34" rx={if sources.has(equipment) { 17 } else { 4 }}/>
    <text>{equipment.tag}</text>
  </g>
  if is_serviced {
    <g class="work-tag" class.is-live={is_live} transform="translate({x} {y})">
      <rect class="ring" x="-39" y="-20" width="78" height="40" rx="6"/>
      <rect x="-34" y="13" width="68" height="16" rx="3"/>
      <text y="21">
        if is_live { "LIVE" } else { "ISOLATED" }
      </text>
    </g>
  }
}

view RackBox(rack: Rack, loss: Loss) {
  (x, y) = place_of_rack(rack)

  <g class="rack loss-{loss.name}" transform="translate({x} {y})">
    <rect x="-57" y="-28" width="114" height="56" rx="4"/>
    <text class="rack-number" y="-15">"{rack.number}"</text>
    <text y="1">{rack.customer.label}</text>
    <text class="rack-loss" y="17">{loss.label}</text>
  </g>
}

view BreakerSwitch(breaker: Breaker, is_open: Bool, is_own: Bool, is_editable: Bool, on.flip) {
  run = run_of(breaker)
  (tag_x, tag_y) = run.tag_offset()

  <g
    class="breaker"
    class.open={is_open}
    transform="translate({run.x} {run.y})"
    role="button"
    tabindex="0"
    aria-label="Breaker {breaker.tag}"
    aria-pressed={is_own}
    aria-disabled={not is_editable}
    data-tip={breaker.label}
    on.click={on.flip()}
    on.dblclick={event.stop_propagation()}
    on.keydown.enter={on.flip()}
    on.keydown.space.prevent={on.flip()}
  >
    <circle class="target" r="23"/>
    <g transform="rotate({if run.is_upright { 90 } else { 0 }})">
      <rect class="gap" x="-12" y="-3" width="24" height="6"/>
      <path class="blade" d="M-12 0H12"/>
      <circle class="terminal" cx="-12" r="3.5"/>
      <circle class="terminal" cx="12" r="3.5"/>
    </g>
    <rect class="tag" x={tag_x - 13} y={tag_y - 8} width="26" height="16" rx="3"/>
    <text x={tag_x} y={tag_y}>{breaker.tag}</text>
  </g>
}

// The two lists on a revision's sheet. Each sends the whole list when it changes. The screen holds
// what's entered and not yet added, so that it doesn't save without that.
import icons { Icon }
import unicode
import extra/sortable { Sortable }
import ../../share/jacket { Area, AreaName, SizeName, Zone }

pub view SizeList(sizes: List<SizeName>, edit typed: Text, on.change: List<SizeName>) {
  var problem = ""

  fn add_typed() {
    var longer = copy sizes
    for part in @typed.split(',') {
      if part.is_blank() { continue }
      size = SizeName.of(Text(unicode.trim(part))) else {
        @problem = "Keep each size to 12 characters, with commas between them."
        return
      }

      if not longer.any(other => jacket.is_same_name(size, other)) { longer.push(size) }
    }

    (@typed, @problem) = ("", "")
    on.change(longer)
  }

  <div class="card stack">
    <hgroup><h2>"Sizes"</h2><p>"Smallest first. Drag them into order."</p></hgroup>
    <Sortable
      class="size-chips"
      items={sizes}
      id={size => Text(size)}
      name={size => Text(size)}
      label="Sizes"
      flow={:across}
      on.move={
        var moved = copy sizes
        value.apply(edit moved, size => Text(size))
        on.change(moved)
      }
    >
      view row(size) {
        <b>{size}</b>
        <RemoveButton name={size} on.click={on.change(sizes.filter(other => other != size))}/>
      }
    </Sortable>
    <div class="adder">
      <input
        aria-label="Sizes to add"
        placeholder="3XL, 4XL"
        value={edit @typed}
        on.keydown.enter={
          event.prevent_default()
          add_typed()
        }
      />
      <button type="button" on.click={add_typed()}>"Add sizes"</button>
    </div>
    if @problem != "" { <small class="field-error" role="alert">{@problem}</small> }
  </div>
}

pub view AreaList(areas: List<Area>, edit zone: Zone, edit typed: Text, on.change: List<Area>) {
  <div class="card stack">
    <hgroup><h2>"Areas"</h2><p>"Wearers rate them in this order."</p></hgroup>
    <Sortable
      class="area-rows"
      items={areas}
      id={area => Text(area.name)}
      name={area => Text(area.name)}
      label="Areas"
      on.move={
        var moved = copy areas
        value.apply(edit moved, area => Text(area.name))
        on.change(moved)
      }
    >
      view row(area) {
        <b>{area.name}</b>
        if area.name != area.zone.label { <small class="muted">{area.zone.label}</small> }
        <RemoveButton name={area.name} on.click={on.change(areas.filter(other => other != area))}/>
      }
    </Sortable>
    <AreaAdder
      areas={areas}
      zone={edit @zone}
      typed={edit @typed}
      on.add={on.change(areas + [value])}
    />
  </div>
}

view AreaAdder(areas: List<Area>, edit zone: Zone, edit typed: Text, on.add: Area) {
  var problem = ""
  live usual_name = if @zone == :undrawn { "" } else { @zone.label }

  fn add_typed() {
    name = AreaName.of(
      Text(if @typed.is_blank() { @usual_name } else { unicode.trim(@typed) })
    ) else {
      @problem = "Give the area a name of up to 30 characters."
      return
    }

    area = Area { name, zone: @zone }
    if areas.first_where(other => area.clashes_with(other)) is some(other) {
      @problem = "{other.name} is already listed."
      return
    }

    (@zone, @typed, @problem) = (:undrawn, "", "")
    on.add(area)
  }

  <div class="adder">
    <select aria-label="Part of the diagram" value={edit @zone}>
      for choice in Zone.all {
        <option
          value={choice.name}
          disabled={choice != :undrawn and areas.any(area => area.zone == choice)}
        >
          {choice.label}
        </option>
      }
    </select>
    <input
      aria-label="Name of the area"
      placeholder={if @usual_name == "" { "Radio pocket" } else { @usual_name }}
      value={edit @typed}
      on.keydown.enter={
        event.prevent_default()
        add_typed()
      }
    />
    <button type="button" on.click={add_typed()}>"Add area"</button>
  </div>
  if @problem != "" { <small class="field-error" role="alert">{@problem}</small> }
}

pub view RemoveButton(name: Str, on.click) {
  <button
    type="button"
    class="ghost icon small remove"
    aria-label="Remove {name}"
    on.click={on.click()}
  >
    <Icon name={icons.x}/>
  </button>
}

// The formatting buttons. They include those that only change the look, since the page is for
// people who write that way.
import icons { Icon }
import widgets/menus
import ../editing/formatting { Emphasis }
import ../rules/outline { deepest_level, title_level }
import ../rules/post { Kind, TextSize, plainly_numbered }
import ./link_dialog
import ./picture_dialog
import ./workspace

const other_kinds: List<Kind> = [:bullet, plainly_numbered(1), :quote]

pub view Toolbar() {
  <div class="tools" role="group" aria-label="Formatting">
    <KindSelect/>
    <SizeSelect/>
    <hr/>
    <Toggle label="Bold" emphasis={:bold}><Icon name={icons.bold}/></Toggle>
    <Toggle label="Italic" emphasis={:italic}><Icon name={icons.italic}/></Toggle>
    <Toggle label="Underline" emphasis={:underline}><Icon name={icons.underline}/></Toggle>
    <Tool label="Link" on.click={link_dialog.open()}><Icon name={icons.link}/></Tool>
    <Tool label="Describe picture" on.click={picture_dialog.open_selected()}>
      <Icon name={icons.image}/>
    </Tool>
    <hr/>
    <Tool label="Less indent" on.click={workspace.change(it => formatting.indent(edit it, -1))}>
      <Icon name={icons.list_indent_decrease}/>
    </Tool>
    <Tool label="More indent" on.click={workspace.change(it => formatting.indent(edit it, 1))}>
      <Icon name={icons.list_indent_increase}/>
    </Tool>
    <hr/>
    <Tool label="Undo" disabled={not workspace.can_undo} on.click={workspace.undo()}>
      <Icon name={icons.undo_2}/>
    </Tool>
    <Tool label="Redo" disabled={not workspace.can_redo} on.click={workspace.redo()}>
      <Icon name={icons.redo_2}/>
    </Tool>
  </div>
}

view Tool(label: Str, children: view(), ...button) {
  <button class="ghost icon" aria-label={label} data-tip={label} ...>children()</button>
}

view Toggle(label: Str, emphasis: Emphasis, children: view()) {
  <Tool
    label={label}
    aria-pressed={formatting.is_on(workspace.draft, emphasis)}
    on.click={workspace.change(it => formatting.toggle(edit it, emphasis))}
  >
    children()
  </Tool>
}

fn name_of(kind: Kind, level: Int) -> Text {
  match kind {
    :paragraph => "Paragraph"
    :heading(_) => "Heading {level}"
    :bullet => "Bulleted list"
    :numbered(_, _) => "Numbered list"
    :quote => "Quotation"
  }
}

view KindSelect() {
  live index = workspace.draft.selection.focus.block
  live current =
    name_of(workspace.blocks[@index].kind, outline.levels_while_editing(workspace.blocks)[@index])
  live level_above = outline.levels(workspace.blocks[..@index]).last() else title_level

  <menus.Select class="ghost kind" aria-label="Kind of line">
    view label() { {@current} }
    <KindOption kind={:paragraph} current={@current}/>
    // A level that would skip one isn't listed.
    for level in title_level + 1..=min(@level_above + 1, deepest_level) {
      name = name_of(:heading(level), level)
      <menus.Option
        selected={name == @current}
        on.click={workspace.change(it => formatting.set_heading(edit it, level))}
      >
        {name}
      </menus.Option>
    }
    for i, kind in other_kinds key i { <KindOption kind={kind} current={@current}/> }
  </menus.Select>
}

view KindOption(kind: Kind, current: Str) {
  name = name_of(kind, title_level)

  <menus.Option
    selected={name == current}
    on.click={workspace.change(it => formatting.set_kind(edit it, kind))}
  >
    {name}
  </menus.Option>
}

view SizeSelect() {
  current = workspace.draft.pen().style.size

  <menus.Select class="ghost size" aria-label="Text size">
    view label() { {current.label} }
    for size in TextSize.all {
      <menus.Option
        selected={size == current}
        on.click={workspace.change(it => formatting.restyle(edit it, style => style.size = size))}
      >
        {size.label}
      </menus.Option>
    }
  </menus.Select>
}

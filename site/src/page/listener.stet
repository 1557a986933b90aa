// The post as a listener gets it: read straight through, or skimmed by its headings or its links.
import extra/tree_view
import extra/viewers/trees
import widgets/tabs
import ../editing/selection { caret, over }
import ../rules/links { CheckedLink, wording }
import ../rules/structure { Part }
import ./aloud { ListenButton }
import ./margin { short_address }
import ./transcript { Transcript }
import ./workspace

table Way    | label: Str {
  transcript | "Read through"
  by_heading | "By heading"
  by_link    | "By link"
}

pub view Listener() {
  var way = Way.transcript

  <aside class="listener dark" aria-labelledby="listener-title">
    <header><h2 id="listener-title">"What a listener gets"</h2><ListenButton/></header>
    <Tally/>
    <tabs.Tabs
      id="ways"
      aria-label="Ways to listen"
      items={Way.all}
      selected={@way}
      on.select={@way = value}
    >
      view label(tab) { {tab.label} }
    </tabs.Tabs>
    <tabs.Panel id="ways" class="way">
      match @way {
        :transcript => <Transcript/>
        :by_heading => <Headings/>
        :by_link => <Links/>
      }
    </tabs.Panel>
  </aside>
}

view Tally() {
  clear_links = workspace.checked_links.count(it => not it.is_flagged())

  <dl class="tally">
    <Count label="Headings" count={workspace.parts.count(it => it is :heading(_, _))}/>
    <Count label="Lists" count={workspace.parts.count(it => it is :list(_))}/>
    <Count label="Quotations" count={workspace.parts.count(it => it is :quotation(_))}/>
    <Count label="Clear links" count={clear_links} out_of={workspace.checked_links.size}/>
  </dl>
}

view Count(label: Str, count: Int, out_of: Int = 0) {
  <div class.has-some={count > 0}>
    <dt>{label}</dt>
    <dd>
      "{count}"
      if out_of > 0 { <small>" of {out_of}"</small> }
    </dd>
  </div>
}

data Heading { block: Int, level: Int }

fn as_heading(part: Part) -> Heading? {
  :heading(block, level) = part else return none
  Heading { block, level }
}

view Headings() {
  live headings = workspace.parts.filter_map(as_heading)
  live current = @headings
    .last_where(it => it.block <= workspace.draft.selection.focus.block)
    .map(it => "{it.block}")

  if @headings.is_empty() {
    <p class="hint">
      "There are no headings to jump between, so the only way to find something is to listen from the top."
    </p>
    return
  }

  <p class="hint">"Most listeners skim a page by jumping from heading to heading."</p>
  <tree_view.Tree
    label="Headings"
    items={nested(@headings)}
    selected={@current}
    selects_branches={true}
    on.select={if value.to_int() is some(block) { workspace.go_to(caret(block, 0)) }}
  />
}

fn nested(headings: [Heading]) -> List<trees.Item> {
  var items = List<trees.Item>(), rest = headings
  while rest.first() is some(top) {
    end = 1 + (rest[1..].find_where(it => it.level <= top.level) else (rest.size - 1))
    items.push(trees.Item {
      id: "{top.block}",
      label: wording(workspace.blocks[top.block].letters),
      detail: "level {top.level}",
      children: nested(rest[1..end]),
      starts_open: true,
    })

    rest = rest[end..]
  }

  items
}

view Links() {
  if workspace.checked_links.is_empty() {
    <p class="hint">"This post has no links."</p>
    return
  }

  <p class="hint">"A listener can call up just the links, and then hears only their own words."</p>
  <ul class="links">
    for i, checked in workspace.checked_links key i { <LinkRow checked={checked}/> }
  </ul>
}

view LinkRow(checked: CheckedLink) {
  link = checked.link

  <li>
    <button class="plain" on.click={workspace.go_to(over(link))}>
      <span class="said-link">
        if link.text.is_blank() { "(no words)" } else { {link.text} }
      </span>
      if checked.is_vague { " " <span class="trouble">"vague"</span> }
      if checked.rival is not none {
        " " <span class="trouble">"same words, different place"</span>
      }
      " "
      <small>{short_address(link.destination)}</small>
    </button>
  </li>
}

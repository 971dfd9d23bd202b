// A staircase with a square for every pair of traits.
import icons { Icon }
import ../rules/catalog { Catalog, Pair, Trait }
import ../rules/coverage { Tally }
import ../state

data Group { key id: Int, name: Text, traits: List<Trait> }

fn groups_of(catalog: Catalog) -> List<Group> {
  catalog.categories
    .map(it => Group { id: it.id, name: it.name, traits: catalog.traits_in(it.id) })
    .filter(it => not it.traits.is_empty())
}

// Each row only meets the categories before its own, so that no pair is drawn twice.
fn meets(row: Trait, column: Trait) -> Bool { column.category < row.category }

table step_for(key: Str) -> (Int, Int)? {
  "ArrowUp"    => (-1, 0)
  "ArrowDown"  => (1, 0)
  "ArrowLeft"  => (0, -1)
  "ArrowRight" => (0, 1)
  else         => none
}

// `planned` has the gaps to mark with a plus. While any pairs are `lit`, the others are dimmed.
pub view CoverageMap(planned: [Pair] = [], lit: [Pair] = [], on.pick: Pair) {
  live groups = groups_of(state.board.catalog)
  live across = @groups.first_items(max(0, @groups.size - 1)).list()
  live down = @groups.last_items(@across.size).list()
  live columns = @across.flat_map(it => it.traits)
  live rows = @down.flat_map(it => it.traits)

  // Tab stops at one square, and the arrow keys go on from there.
  var visited: Pair? = none
  live tab_stop = if @visited is some(pair) and state.tally_of.has(pair) {
    @visited
  } else {
    pair_at(0, 0)
  }

  fn pair_at(row_at: Int, column_at: Int) -> Pair? {
    (row, column) = (try @rows.get(row_at), try @columns.get(column_at))
    if meets(row, column) { Pair(row.id, column.id) } else { none }
  }

  fn step_from(row: Trait, column: Trait, press: KeyEvent) {
    (rows_by, columns_by) = step_for(press.key) else return
    press.prevent_default()
    (some(row_at), some(column_at)) = (@rows.find(row), @columns.find(column)) else return
    next = pair_at(row_at + rows_by, column_at + columns_by) else return
    Window.focus("square-{next.low}-{next.high}")
  }

  if @rows.is_empty() {
    <p class="empty">"The map needs two categories that have traits."</p>
    return
  }

  <Legend/>
  <div class="scroller">
    <table
      class="map"
      class.spotlight={not lit.is_empty()}
      aria-label="Active testers for each pair of traits"
    >
      <Headings groups={@across} lit={lit}/>
      for group in @down {
        <tbody>
          for at, row in group.traits {
            <tr>
              if at == 0 {
                <th class="category" scope="rowgroup" rowspan={group.traits.size}>
                  <span>{group.name}</span>
                </th>
              }
              <th scope="row" class.lit={lit.any(it => it.has(row.id))}><span>{row.name}</span></th>
              for other in @across {
                for place, column in other.traits if meets(row, column) {
                  pair = Pair(row.id, column.id)
                  <td class.first={place == 0}>
                    <Square
                      pair={pair}
                      is_planned={planned.has(pair)}
                      is_lit={lit.has(pair)}
                      tabindex={if @tab_stop == pair { 0 } else { -1 }}
                      on.focus={@visited = pair}
                      on.keydown={step_from(row, column, event)}
                      on.click={on.pick(pair)}
                    />
                  </td>
                }
              }
            </tr>
          }
        </tbody>
      }
    </table>
  </div>
}

view Headings(groups: [Group], lit: [Pair]) {
  <thead>
    <tr>
      <td colspan="2" rowspan="2"></td>
      for group in groups {
        <th class="category first" scope="colgroup" colspan={group.traits.size}>
          <span>{group.name}</span>
        </th>
      }
    </tr>
    <tr>
      for group in groups {
        for place, column in group.traits {
          <th scope="col" class.first={place == 0} class.lit={lit.any(it => it.has(column.id))}>
            <span>{column.name}</span>
          </th>
        }
      }
    </tr>
  </thead>
}

fn in_words(tally: Tally?) -> Text {
  counts = tally else return "impossible"
  "{counts.active} active, {counts.invited} invited, {counts.waiting} waiting"
}

view Square(pair: Pair, is_planned: Bool, is_lit: Bool, ...button) {
  live tally: Tally? = state.tally_of.get(pair)
  live label = "{state.board.catalog.describe(pair)}: {in_words(@tally)}"

  <button
    id="square-{pair.low}-{pair.high}"
    class="plain square is-{@tally?.status().name else "impossible"}"
    class.lit={is_lit}
    class.planned={is_planned}
    aria-label={@label}
    data-tip={@label}
    ...
  >
    if @tally is some(tally) {
      match tally.status() {
        :covered | :fragile => "{tally.active}"
        :invited => <Icon name={icons.mail}/>
        :open => if is_planned { <Icon name={icons.plus}/> }
      }
    }
  </button>
}

view Legend() {
  <ul class="legend" aria-label="Legend">
    <li><span class="square is-covered">"3"</span>"Active testers"</li>
    <li><span class="square is-fragile">"1"</span>"Rests on one"</li>
    <li><span class="square is-invited"><Icon name={icons.mail}/></span>"Invited only"</li>
    <li><span class="square is-open"></span>"Open gap"</li>
    <li><span class="square is-open"><Icon name={icons.plus}/></span>"A suggestion fills it"</li>
    <li><span class="square is-impossible"></span>"Impossible"</li>
  </ul>
}

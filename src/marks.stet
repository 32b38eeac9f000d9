// Marks what was found on the heat map.
import markup
import ./analysis { Analysis, Wave }
import ./grid { Extent }
import ./layout { map }
import ./runs { Run }
import ./svg { Point, short }
import ./weeks

pub fn draw(found: Analysis, extent: Extent) -> List<Html> {
  found.waves.flat_map(wave => wave_ends(wave, extent))
    + found.suspects.map(suspect => outline(suspect.run, extent))
}

// Goes around the run's cells, so its top is a staircase. Guides lead up to the run's bars.
fn outline(run: Run, extent: Extent) -> Html {
  (across, up) = (layout.batches(extent), layout.ages(extent))
  var path = "M{short(across.edge(run.first))} {map.bottom()}"
  for batch in run.first..=run.last {
    path += "V{short(up.edge(extent.now - batch + 1))}H{short(across.edge(batch + 1))}"
  }

  path += "V{map.bottom()}Z"

  guides = [(run.first, run.first), (run.last + 1, run.last)].map(((edge, batch)) => {
    x = across.edge(edge)
    svg.line(
      "guide",
      Point { x, y: layout.batch_baseline },
      Point { x, y: up.edge(extent.now - batch + 1) },
    )
  })

  // A thick line would hide a narrow run.
  thickness = short((across.slot_size() / 4.0).clamp(1.0, 3.0))
  """
    {guides}<path class='halo' stroke-width='{thickness * 2.0}' d='{path}'/>
    <path class='outline' stroke-width='{thickness}' d='{path}'><title>Suspect run: {weeks.span_name(run.first, run.last)}</title></path>

    """
}

// A surge is never outlined. It only gets a tab where its diagonals enter and leave the map.
fn wave_ends(wave: Wave, extent: Extent) -> List<Html> {
  (across, up) = (layout.batches(extent), layout.ages(extent))
  var tabs = List<Html>()
  tabs.push(tab_beside(map.left - 3.0, wave.first - extent.first, wave.last - extent.first, up))

  // Weeks in which production went on reach age 0. Later ones leave by the last batch's column.
  if wave.first <= extent.last {
    y = map.bottom() + 3.0
    (from, to) = (across.edge(wave.first), across.edge(min(wave.last, extent.last) + 1))
    tabs.push(svg.line("tab", Point { x: from, y }, Point { x: to, y }))
  }

  if wave.last > extent.last {
    tabs.push(
      tab_beside(map.right() + 3.0, max(wave.first - extent.last, 0), wave.last - extent.last, up)
    )
  }

  tabs
}

fn tab_beside(x: F64, youngest: Int, oldest: Int, ages: layout.Axis) -> Html {
  svg.line("tab", Point { x, y: ages.edge(youngest) }, Point { x, y: ages.edge(oldest + 1) })
}

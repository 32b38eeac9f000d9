// Puts the whole SVG file together.
import markup
import ./analysis { Analysis }
import ./heat_map
import ./layout { height, margin, width }
import ./marks
import ./profiles
import ./report { Report }
import ./sentences
import ./stock { Account }
import ./svg

const style: Html = embed "style.html"
const title = "Complaints by production week"

pub fn draw(shown: Report) -> Text {
  has_sales = shown.accounts is not none
  page: Html = """
    <svg xmlns='http://www.w3.org/2000/svg' width='{width}' height='{height}' viewBox='0 0 {width} {height}'>
    <title>{title}</title>
    {style}<rect width='100%' height='100%' fill='white'/>
    {svg.text("title", margin, 46.0, title)}{svg.text("note", margin, 68.0, shown.caption)}
    {headlines(shown.analysis, shown.accounts)}
    {heat_map.draw(shown.cells, shown.extent, has_sales)}
    {profiles.draw(shown.analysis, shown.extent, has_sales)}
    {marks.draw(shown.analysis, shown.extent)}
    </svg>

    """
  page.xml()
}

// There's room for the worst run and the highest surge.
fn headlines(found: Analysis, accounts: List<Account>?) -> List<Html> {
  var lines = List<Html>(), surge_y = 118.0
  if found.suspects.max_by(suspect => suspect.ratio) is some(worst) {
    words = sentences.describe_suspect(worst) + others(found.suspects.size, "outlined")
    lines.push(svg.text("finding suspect", margin, 96.0, words))
    if accounts is some(batches) {
      lines.push(svg.text("suspect", margin, 113.0, sentences.describe_run(worst.run, batches)))
      surge_y = 134.0
    }
  } else {
    lines.push(svg.text("finding", margin, 96.0, sentences.no_suspect))
  }

  if found.waves.max_by(wave => wave.peak) is some(highest) {
    words = sentences.describe_wave(highest) + others(found.waves.size, "marked")
    lines.push(svg.text("finding surge", margin, surge_y, words))
  }

  lines
}

fn others(count: Int, how: Str) -> Text {
  if count > 1 { " ({count - 1} more {how})" } else { "" }
}

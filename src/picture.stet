// Puts the whole SVG file together.
import markup
import ./heat_map
import ./layout { height, margin, width }
import ./profiles
import ./report { Report }
import ./svg

const style: Html = embed "style.html"
const title = "Complaints by production week"

pub fn draw(shown: Report) -> Text {
  page: Html = """
    <svg xmlns='http://www.w3.org/2000/svg' width='{width}' height='{height}' viewBox='0 0 {width} {height}'>
    <title>{title}</title>
    {style}<rect width='100%' height='100%' fill='white'/>
    {svg.text("title", margin, 46.0, title)}{svg.text("note", margin, 68.0, shown.caption)}
    {heat_map.draw(shown.cells, shown.extent)}
    {profiles.draw(shown.analysis, shown.extent)}
    </svg>

    """
  page.xml()
}

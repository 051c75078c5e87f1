// What the web pages have in common.
import error
import markup
import server/http { Request, Response }
import server/page

pub const rows_per_page = 50

const style: Html = embed "style.html"

pub fn for_operator(title: Str, content: Html) -> Response {
  controls: Html = """
    <nav><a href='/'>Tunnels</a><a href='/links'>Links</a></nav>
    <form method='post' action='/logout'><button>Log out</button></form>
    """
  page.html(200, document(title, controls, content))
}

pub fn for_anyone(status: u16, title: Str, content: Html) -> Response {
  page.html(status, document(title, "", content))
}

fn document(title: Str, controls: Html, content: Html) -> Html {
  """
    <!doctype html>
    <html lang="en">
    <head>
    <meta charset="utf-8">
    <meta name="viewport" content="width=device-width, initial-scale=1">
    <title>{title}</title>
    {style}
    </head>
    <body>
    <header><a href="/">Auto-bandwidth console</a>{controls}</header>
    <main><h1>{title}</h1>{content}</main>
    </body>
    </html>
    """
}

// Keeps these sections up to date. live.js replaces each one that has an id.
pub fn live_sections(sections: Html) -> Html {
  """
    <p id="connection" role="status">Not live yet</p>
    {sections}
    <script type="module" src="/live.js"></script>
    """
}

// A table, with the anchors that lead to its other pages.
pub fn paged_table(headings: Html, rows: List<Html>, anchors: Html) -> Html {
  """
    <table>
    {headings}
    {rows}
    </table>
    <nav>{anchors}</nav>
    """
}

pub fn number_cells(numbers: [Int]) -> List<Html> {
  numbers.map<Html>(number => "<td class='number'>{number.with_commas()}</td>")
}

pub fn tunnel_anchor(name: Str) -> Html { "<a href='/tunnels/{name}'>{name}</a>" }

pub fn link_anchor(name: Str) -> Html { "<a href='/links/{name}'>{name}</a>" }

// Where a list starts. "" is its first row.
pub data ListCursor is http.Query { from: Text = "" }

// Leads to a list's next page, if it has one.
pub fn more(path: Str, next: Text?, noun: Str) -> Html {
  if next is some(from) { "<a href='{path}?from={from}'>More {noun}</a>" } else { "" }
}

// A failure is JSON for the API, and a page for a browser.
pub fn failure(request: Request, failed: error.Error) -> Response {
  if request.path.starts_with("/api/") { return http.coded_errors(request, failed) }
  if failed.status == 401 { return http.redirect("/login") }
  for_anyone(failed.status, "Error {failed.status}", "<p>{failed.public_message()}</p>")
}

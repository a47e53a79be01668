import ./ranking
import ./coverage { Application }
import ./drawings { Form }
import ./helpers { lineage_of, themes_of }
import ./names { Name }
import ./pictures { Source }
import ./plans { Goal }
import ./resolve { Request }

fn page_for(contents: [Str], name: Str, goal: Goal? = none) -> Text {
  lineage = lineage_of(themes_of(contents))
  request = Request { name: Name(name), form: Form { size: 24, scale: 2, variant: :dark } }
  apps: List<Coverage> = [coverage.of(Application { id: "<app>", requests: [request] }, lineage)]
  suggestions = ranking.rank(apps, lineage)
  plan = goal.map(asked => plans.make(asked, apps, ["<chat>"], lineage))
  found = Survey {
    theme: "t0",
    lineage,
    apps,
    suggestions,
    loops: [["x", "y"]],
    problems: [],
    plan,
  }

  file_names: Map<Source, Text> = Map.of_pairs([(Source { theme: "t1", file: "b" }, "0f.svg")])
  shown = Pictures { file_names }
  render(outline.of(found, shown, none), found, shown).text()
}

test "a borrowed icon is shown in the form that was asked for, with where it came from" {
  html = page_for(["a>b", "b"], "a")
  expect html.contains(`<figure class="borrowed"><div class="dark"><img src='pictures/0f.svg' `)
  expect html.contains("width='24'") and html.contains("b in t1")
  expect html.contains("x -&gt; y -&gt; x") and html.contains("Draw at 24@2x dark")
}

test "a picture that didn't come isn't called missing" {
  html = page_for(["a"], "a")
  expect html.contains("not downloaded") and not html.contains("<em>missing")
  expect page_for(["a"], "b").contains("<em>missing")
}

test "names are escaped" {
  html = page_for([""], "<script>")
  expect not html.contains("<script>") and not html.contains("<app>")
}

test "a plan comes just before the drawing list, escaped, and changes nothing else" {
  section = """
    <h2>Plan</h2><p>Draw 1 icon to complete 1 more application.</p>
    <ol style='list-style: none'>
    <li>Step 1 completes &lt;app&gt;<ul>
    <li><b>&lt;i&gt;</b>: draw at 24@2x dark</li>
    </ul></li>
    <li>&lt;chat&gt; can&#39;t be planned, since a file couldn&#39;t be read</li>
    </ol>

    """
  heading = "<h2>Drawing list</h2>"
  expect page_for([""], "<i>", Goal { max_icons: 1 })
    == page_for([""], "<i>").replace(heading, "{section}{heading}")
}

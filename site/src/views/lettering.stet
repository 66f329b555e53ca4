// How wide the map's labels come out. That depends on the device's fonts, so the browser is asked.
import browser

// Most tests fake this, since the simulated browser can't measure text.
pub port Lettering {
  // It's in the map's units, and the map has to be showing.
  widths(labels: [Text]) -> List<F64>
}

pub data BrowserLettering {}

pub BrowserLettering is Lettering {
  // A canvas measures thousands of labels without laying out the page for each.
  fn widths(self, labels: [Text]) -> List<F64> {
    // The head end's label is the one that every map has, whatever its points are. It's styled as
    // they are, so it has their font, at the size that this window's width gives them.
    style = window.get_computed_style(document.element("text#head-end-name"))
    pen = document.create_element("canvas").get_context("2d")
      else panic("a new canvas has a 2D context")
    pen.font = "{style.get_property_value("font-size")} {style.get_property_value("font-family")}"

    // The map draws a run of spaces as one.
    labels.map(label => pen.measure_text(label.words().list().join(" ")).width)
  }
}

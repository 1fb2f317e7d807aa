// The measures of the sheets that a job may use.

import ./job { Settings }
import ./mask { Span }

pub data Measures {
  // The pixels that are inside the margin, along either axis.
  usable: Span,
  // The fewest pixels that may lie between two pieces.
  padding: Size,
  max_sheets: Int,
}

// The settings have to have been checked.
pub fn Measures.of(settings: Settings) -> Measures {
  claim result.are_of(settings)

  Measures {
    usable: Span { left: settings.margin, right: settings.sheet_size - settings.margin },
    padding: settings.padding,
    max_sheets: settings.max_sheets,
  }
}

pub spec fn Measures.are_of(self, settings: Settings) -> Bool {
  @usable.left == settings.margin
    and @usable.right == settings.sheet_size - settings.margin
    and @padding == settings.padding
    and @max_sheets == settings.max_sheets
}

// Whether a pixel is on a sheet, and not in its margin.
pub spec fn is_usable(x: Int, y: Int, usable: Span) -> Bool {
  usable.left <= x < usable.right and usable.left <= y < usable.right
}

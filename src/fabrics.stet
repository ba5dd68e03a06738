// Draws the fabrics, and the patches that are sewn from them.
import markup
import ./captions
import ./looks { Look }
import ./quilt { Choice, Fabric, Patch, Puzzle }
import ./svg { Font, Point }

// The patterns and patches that the rest of the page refers to.
pub fn definitions(puzzle: Puzzle) -> Html {
  var parts = List<Html>()
  for fabric, look in looks.choose(puzzle.fabrics) { parts.push(pattern(fabric, look)) }
  for index, patch in puzzle.patches { parts.push(patch_shape(index, patch)) }
  "<defs>{parts}</defs>\n"
}

fn pattern(fabric: Fabric, look: Look) -> Html {
  thread = if look.color.to_oklab().0 > 0.72 { "#0000002e" } else { "#ffffff55" }
  """
    <pattern id="fabric{fabric}" width="12" height="12" patternUnits="userSpaceOnUse"><rect width="12" height="12" fill="{look.color.text()}"/><path d="{look.print.path}" fill="none" stroke="{thread}" stroke-width="{look.print.line}" stroke-linecap="round"/></pattern>

    """
}

// A patch is drawn this wide, around the origin, and scaled where it's used.
pub const patch_size = 100.0

// Four triangles, stitched together, with an arrowhead that points to the side listed first. The
// letter is left out, since this shape gets turned, and an H on its side reads as an I.
fn patch_shape(index: Size, patch: Patch) -> Html {
  """
    <g id="patch{index}">
    <path d="M0 0L-50-50H50Z" fill="url(#fabric{patch.top})"/>
    <path d="M0 0L50-50V50Z" fill="url(#fabric{patch.right})"/>
    <path d="M0 0L50 50H-50Z" fill="url(#fabric{patch.bottom})"/>
    <path d="M0 0L-50 50V-50Z" fill="url(#fabric{patch.left})"/>
    <path d="M-50-50L50 50M50-50L-50 50" stroke="{svg.card}" stroke-dasharray="4 3"/>
    <path d="M-50-50H50V50H-50Z" fill="none" stroke="{svg.card}" stroke-width="1.5"/>
    <path d="M0-35L9-19H-9Z" fill="{svg.ink}" stroke="{svg.card}" stroke-width="2" stroke-linejoin="round"/></g>

    """
}

// The button with a patch's letter, for a patch that's `size` wide.
pub fn button(patch: Size, center: Point, size: F64) -> Html {
  lettered_disk(patch, center, 0.15 * size)
}

fn lettered_disk(patch: Size, center: Point, radius: F64) -> Html {
  font = Font { size: 1.35 * radius, is_bold: true, anchor: :middle, max_width: 1.4 * radius }
  disk = svg.box(svg.square_around(center, 2.0 * radius), svg.card, radius: radius)
  Html.join([disk, svg.text(captions.patch_name(patch), center, font)])
}

// A patch that's drawn small, with a larger button.
pub fn draw_thumbnail(choice: Choice, center: Point, size: F64) -> Html {
  Html.join([
    cloth(choice, center, size),
    lettered_disk(choice.patch, center, max(0.2 * size, min(0.3 * size, 7.5))),
  ])
}

pub fn draw_patch(choice: Choice, center: Point, size: F64) -> Html {
  Html.join([cloth(choice, center, size), button(choice.patch, center, size)])
}

fn cloth(choice: Choice, center: Point, size: F64) -> Html {
  scale = svg.px(size) / patch_size
  """
    <use href="#patch{choice.patch}" transform="translate({svg.px(center.x)} {svg.px(center.y)}) rotate({90 * choice.turn}) scale({scale.to_fixed(4)})"/>
    """
}

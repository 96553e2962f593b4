import test_tabs { becomes_true, css, wait }
import ./page_helpers { is_shade, open_game }
import ./paint/keepsake { border }
import ./rules/helpers { finished, planned }

with test_tabs

const figures: List<Figure> = [
  finished(:heart, 10, 10),
  Figure { ..planned(:poppy, 40, 20), stitched: 4 },
]

test "the picture is signed, counts what's stitched, and downloads as a PNG" {
  tab = open_game(figures)
  tab.click("Save picture")
  expect tab.attribute(css("#keepsake"), "aria-label") == "A Living Sampler: 1 figure · 31 crosses"
  tab.type("Sign your work", " Ada ")
  expect tab.attribute(css("#keepsake"), "aria-label") == "Worked by Ada: 1 figure · 31 crosses"
  tab.click("Download")
  expect becomes_true(10s, () => tab.downloads().size == 1)
  file = tab.downloads()[0]
  expect file.name == "living-sampler.png" and file.body[1..4] == "PNG".bytes
  expect (file.body.be32(16), file.body.be32(20)) == (2160, 1550)
}

test "the picture has each stitch in its place, and nothing that's only planned" {
  tab = open_game(figures)
  tab.click("Save picture")
  wait(1s)
  scale = tab.bounding_box(css("#keepsake")).width / picture_width
  for (column, row, shade) in [
    (13.5, 13.5, "#c42b30"), (43.5, 23.5, "#744a2b"), (40.5, 21.5, "#dccaa6"),
  ] {
    seen = tab.color_at(
      css("#keepsake"),
      (border + column * 20.0) * scale,
      (border + row * 20.0) * scale,
    )
    expect is_shade(seen, shade, within: if shade == "#dccaa6" { 16 } else { 40 })
  }
}

test "the first peacock's last stitch shows the finished sampler, once" {
  peacock = planned(:peacock, 0, 0)
  tab = open_game(
    [
      Figure { ..peacock, stitched: peacock.size() - 2 },
      Figure { ..planned(:peacock, 40, 0), stitched: peacock.size() - 12 },
    ],
    floss: [(:gold, 14)],
  )
  wait(1s)
  expect tab.is_visible("Your sampler is complete")
  tab.click("Keep stitching")
  wait(3s)
  expect tab.is_visible("Nothing is queued. The needle is resting.")
  expect not tab.is_visible("Your sampler is complete")
}

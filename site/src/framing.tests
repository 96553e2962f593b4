import test_tabs { BrowserTab, becomes_true, css, wait }
import ./page_helpers {
  color_pictured, is_shade, open_game, open_paused, picture_name, save_elsewhere,
  save_spare_elsewhere, start_again_elsewhere,
}
import ./rules/helpers { finished, game_of, planned }
import ./rules/plot { Square }

with test_tabs

const figures: List<Figure> = [
  finished(:heart, 10, 10),
  Figure { ..planned(:poppy, 40, 20), stitched: 4 },
]

test "the picture is signed, counts what's stitched, and downloads as a PNG" {
  tab = open_game(figures)
  tab.click("Save picture")
  expect picture_name(tab) == "A Living Sampler: 1 figure · 31 crosses"
  tab.type("Sign your work", " Ada ")
  expect picture_name(tab) == "Worked by Ada: 1 figure · 31 crosses"
  tab.click("Download")
  expect becomes_true(10s, () => tab.downloads().size == 1)
  file = tab.downloads()[0]
  expect file.name == "living-sampler.png" and file.body[1..4] == "PNG".bytes
  expect (file.body.be32(16), file.body.be32(20)) == (2160, 1550)
}

test "a signature outlasts a reload and a new cloth, and one of just spaces is none" {
  tab = open_paused([finished(:heart, 10, 10)])
  tab.click("Save picture")
  tab.type("Sign your work", "Ada")
  tab.click("Keep stitching")
  tab.reload()
  tab.click("Save picture")
  expect picture_name(tab) == "Worked by Ada: 1 figure · 27 crosses"

  for button in ["Keep stitching", "New cloth", "Start again", "Save picture"] { tab.click(button) }
  expect picture_name(tab) == "Worked by Ada: 0 figures · 0 crosses"
  tab.type("Sign your work", "   ")
  expect picture_name(tab) == "A Living Sampler: 0 figures · 0 crosses"
}

test "the picture has each stitch in its place, and nothing that's only planned" {
  tab = open_game(figures)
  tab.click("Save picture")
  wait(1s)
  for (column, row, shade) in [(13, 13, "#c42b30"), (43, 23, "#744a2b"), (40, 21, "#dccaa6")] {
    seen = color_pictured(tab, Square { column, row })
    expect is_shade(seen, shade, within: if shade == "#dccaa6" { 16 } else { 40 })
  }
}

test "the first peacock's last stitch shows the finished sampler, once" {
  peacock = planned(:peacock, 0, 0)
  tab = open_game(
    [
      Figure { ..peacock, stitched: peacock.size() - 2 },
      Figure { ..planned(:peacock, 40, 0), stitched: peacock.size() - 12 },
    ],
    floss: [(:gold, 14)],
  )
  wait(1s)
  expect tab.is_visible("Your sampler is complete")
  tab.click("Keep stitching")
  wait(3s)
  expect tab.is_visible("Nothing is queued. The needle is resting.")
  expect not tab.is_visible("Your sampler is complete")
}

// Whether the picture has a peacock's last cross, whose shade is between gold and its bright glint.
fn pictures_last_cross(tab: BrowserTab, peacock: Figure) -> Bool {
  square = peacock.placement.square_of(peacock.chart().crosses[peacock.size() - 1])
  is_shade(color_pictured(tab, square), "#dbaf45", within: 40)
}

fn download_picture(tab: BrowserTab) -> List<u8> {
  count = tab.downloads().size
  tab.click("Download")
  expect becomes_true(10s, () => tab.downloads().size > count)
  tab.downloads()[count].body
}

test "an open picture takes in the peacock that's finished behind it, and keeps its signature" {
  set_time_limit(120s)
  peacock = Figure { ..planned(:peacock, 0, 0), stitched: 359 }
  tab = open_game([peacock], floss: [(:gold, 30)])
  tab.click("Save picture")
  tab.type("Sign your work", "Ada")
  expect tab.is_visible("Your sampler so far") and not pictures_last_cross(tab, peacock)
  wait(10s)
  expect tab.is_visible("Your sampler is complete") and pictures_last_cross(tab, peacock)
  expect picture_name(tab) == "Worked by Ada: 1 figure · 389 crosses"
  expect tab.value("Sign your work") == "Ada" and tab.is_focused("Sign your work")

  downloaded = download_picture(tab)
  tab.click("Keep stitching")
  tab.click("Save picture")
  wait(1s)
  expect downloaded == download_picture(tab)
}

type Finishing = by_the_needle | in_another_tab | in_the_spare_copy | on_another_cloth

test "however figures come to be finished, an open picture is what a newly opened one would be" {
  set_time_limit(120s)
  finishing = each(Finishing.all)
  heart = finished(:heart, 0, 0)
  queue = [
    Figure { ..planned(:heart, 20, 0), stitched: 15 },
    Figure { ..planned(:heart, 40, 0), stitched: 15 },
  ]
  tab = open_game([heart] + queue, floss: [
    (:red, if finishing == :by_the_needle { 24 } else { 0 }),
  ])
  tab.click("Save picture")
  opened = download_picture(tab)
  further = game_of([heart, finished(:heart, 20, 0)])

  // This one has as many figures and crosses as before, so its label is the same.
  another = game_of([finished(:heart, 60, 30)] + queue)
  match finishing {
    :by_the_needle => {}
    :in_another_tab => save_elsewhere(tab, further)
    :in_the_spare_copy => save_spare_elsewhere(tab, further)
    :on_another_cloth => start_again_elsewhere(tab, another)
  }

  wait(6s)
  left_open = download_picture(tab)
  tab.click("Keep stitching")
  tab.click("Save picture")
  wait(1s)
  expect left_open != opened and left_open == download_picture(tab)
}

test "an open picture holds still between last stitches" {
  tab = open_game([planned(:sheep, 0, 0)], floss: [(:cream, 62)])
  tab.click("Save picture")
  opened = picture_name(tab)
  wait(2s)
  expect picture_name(tab) == opened
}

test "the finished sampler waits to be shown until a line has been typed" {
  tab = open_game([Figure { ..planned(:peacock, 0, 0), stitched: 377 }], floss: [(:gold, 12)])
  tab.click("Lettering")
  wait(3s)
  tab.press("a")
  expect tab.value("Your line") == "a" and not tab.is_visible("Your sampler is complete")
  tab.click("Close")
  expect tab.is_visible("Your sampler is complete")
  tab.click("Keep stitching")
  expect tab.count(css("dialog")) == 0
}

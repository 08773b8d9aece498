import ./scene_file

test "a pinch between two solids that can't be opened is shortened, until it's no clog" {
  text = """
    label width 40 height 36 dpi 600
    press line 0.16 gap 0.27 dot 1 repair yes
    view above 42.91 base 8
    light around -3.51 above 64.32
    lemon x -3.37 y 1.79 size 9.55 turn 139.95 stripes along
    bowl x -5.33 y -3.45 size 6.11 turn 40.84 stripes along
    pear x -4.76 y -1.19 size 11.17 tilt 87.45 turn 353.39
    """
  expect prepare(scene_file.parse(text)).verdict is some(:all_repaired)
}

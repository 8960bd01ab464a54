import ./kit { Kit }
import ./samples { spiral_plan }

test "a row is ended and erased, unless it's a plain one in a stream" {
  erased = "\u{1b}[0m\u{1b}[K\n"
  (output, support, expected) = each(
    (Output.stream, ColorSupport.plain, "row\nstatus{erased}"),
    (:stream, :true_color, "row{erased}status{erased}"),
    (:terminal(80, 24), :plain, "row{erased}status{erased}\u{1b}[J"),
    (:terminal(4, 24), :true_color, "row{erased}tus{erased}\u{1b}[J"),
  )
  display = Display(Television(Kit { disc: spiral_plan(8) }), output, support)
  expect display.layout(["row"], "status") == "\u{1b}[H" + expected
}

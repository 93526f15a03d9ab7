// The page that ? shows.
pub const page = """
  Moving
    Arrows        move the cursor
    Shift-arrows  move it five cells, and so do H, J, K and L
    ] and [       jump to the next stance or anchor, up or down

  Drawing the rock
    c l o e       start a crack │, a ledge ═, a roof ▀ or the face's edge ░.
                  Enter pins the line and goes on from there, and Esc stops.

  Drawing the route
    r             extend the route • to here. On the ground, start it here.
    b             bend the route through here
    s             mark or unmark a stance ○, where a pitch may end.
                  It counts only if it's on the route.
    a             mark or unmark an anchor ×, where a rappel may start.
                  It may be off the route. A stance with an anchor is ◉.
    x             erase what's here: the marks, a bend or a line
    u and U       undo and redo

  Measuring
    m             enter the length climbed from one stance to the next
    d             on an anchor, enter the length of a rappel from it
    g             set the ropes, the reserve, what a shortened rope loses,
                  and the height of a row

  Walking
    A descent may walk along ledges, from the top or from where a rappel
    lands, to an anchor or the ground. It's drawn as ↔ and listed as W.
    A ledge needs two columns for each row, or more where measurements
    stretch its rows. Ledges join where they share a cell, or are side by
    side in one row. A sketch can't show if one is safe without a rope.

  The plans
    Tab           list the other plan. Page Up and Page Down scroll it.
                  Rappels are drawn as : for the full rope, and as ¦ where
                  the shortened rope goes another way.
    p             preview the sheet, and print it
    q             quit. Changes are saved as you make them.
  """

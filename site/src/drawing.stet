// Boards, drawn to scale.

// The first name that a wood's contains gives its color.
const wood_colors: List<(Text, Literal)> = [
  ("walnut", "#9a7355"),
  ("mahogany", "#b9765a"),
  ("sapele", "#b9765a"),
  ("cherry", "#cf9068"),
  ("elm", "#bf9668"),
  ("chestnut", "#c9a273"),
  ("oak", "#d6ae74"),
  ("pitch", "#dda85f"),
  ("beech", "#e6c29c"),
  ("pine", "#eed7a0"),
  ("ash", "#e8d8b6"),
  ("maple", "#f0e0c0"),
]

fn color_of(wood: Str) -> Literal {
  name = wood.lower_ascii()
  wood_colors.first_where(entry => name.contains(entry.0))?.1 else "#d2b48c"
}

pub fn percent(part: Int, whole: Int) -> F64 { 100.0 * F64(part) / F64(max(whole, 1)) }

// A board that's `scale` long would fill the width.
pub view Plank(wood: Str, length: Int, scale: Int, is_reserved: Bool, children: view(), ...div) {
  <div
    class="plank"
    class.painted={is_reserved}
    style.width="{percent(length, scale)}%"
    style.background-color={color_of(wood)}
    ...
  >
    children()
  </div>
}

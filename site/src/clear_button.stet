// Undoes every choice, and is only there while there is one. So that nothing moves when it
// appears, give the heading that it goes beside the class "beside-clear".
import icons { Icon }
import ./filters { Filter }

pub view ClearButton(filter: Filter, on.filter: Filter, ...button) {
  if filter == Filter {} { return }
  <button class="small" on.click={on.filter(Filter {})} ...><Icon name={icons.x}/>"Clear"</button>
}

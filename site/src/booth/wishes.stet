// A child's wish in words, for the lists during a ride and after it.
import icons { Icon }
import ../draw/signs { wish_color }
import ../game
import ../ride/child { Child }
import ../ride/wish { Wish, ribbon_seconds }

fn in_words(wish: Wish, children: [Child]) -> Text {
  match wish {
    :with_friend(place) => "With {children[place].name}"
    :six_sides => "Six sides"
    :tucked_in => "Tucked in"
  }
}

pub view WishLine(child: Child) {
  live progress = game.ride.progress_of(child)
  live seconds = "{child.wish_seconds()} of {ribbon_seconds} s"

  <p class="wish {@progress.name}">
    <WishIcon wish={child.wish}/>
    <span class="words">{in_words(child.wish, game.ride.children)}</span>
    if @progress == :won { <Icon name={icons.award}/> }
    <span class="reached">
      match @progress {
        :idle | :counting => "{@seconds}"
        :won if child.wish_seconds() < ribbon_seconds => "Close enough · {@seconds}"
        :won => "Ribbon · {@seconds}"
        :missed => "Missed · {@seconds}"
      }
    </span>
  </p>
}

// It's a likeness of the child's sign in the pool.
pub view WishIcon(wish: Wish) {
  <i class="sign" style.color={wish_color(wish)}>
    match wish {
      :with_friend(_) => <Icon name={icons.heart}/>
      :six_sides => <Icon name={icons.hexagon}/>
      :tucked_in => <Icon name={icons.moon}/>
    }
  </i>
}

// The icons that stand for choices, keepsakes and theories all over the page.
import icons { Icon }
import ../rules/box { Choice }
import ../rules/days { Day }
import ../rules/theories { Theory }

pub view ChoiceIcon(choice: Choice) {
  match choice {
    :bell => <Icon name={icons.bell}/>
    :lever => <Icon name={icons.joystick}/>
    :nap => <Icon name={icons.moon}/>
    :visit => <Icon name={icons.hand_heart}/>
  }
}

pub view KeepsakeIcon(day: Day) {
  match day {
    :monday => <Icon name={icons.paperclip}/>
    :tuesday => <Icon name={icons.eraser}/>
    :wednesday => <Icon name={icons.circle_ellipsis}/>
    :thursday => <Icon name={icons.volleyball}/>
    :friday => <Icon name={icons.flag_triangle_right}/>
    :saturday => <Icon name={icons.pencil}/>
    :sunday => <Icon name={icons.star}/>
  }
}

pub view TheoryTag(theory: Theory) {
  <span class="theory-tag theory-{theory.name}">
    match theory {
      :stomach => <Icon name={icons.utensils}/>
      :habit => <Icon name={icons.repeat}/>
      :boredom => <Icon name={icons.shuffle}/>
      :friendship => <Icon name={icons.heart}/>
      :lamp => <Icon name={icons.lightbulb}/>
    }
    {theory.title}
  </span>
}

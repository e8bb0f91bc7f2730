// The icons that stand for choices and theories all over the page.
import icons { Icon }
import ../rules/box { Choice }
import ../rules/theories { Theory }

pub view ChoiceIcon(choice: Choice) {
  match choice {
    :bell => <Icon name={icons.bell}/>
    :lever => <Icon name={icons.joystick}/>
    :nap => <Icon name={icons.moon}/>
    :visit => <Icon name={icons.hand_heart}/>
  }
}

pub view TheoryTag(theory: Theory) {
  <span class="theory-tag theory-{theory.name}">
    match theory {
      :stomach => <Icon name={icons.utensils}/>
      :habit => <Icon name={icons.repeat}/>
      :boredom => <Icon name={icons.shuffle}/>
      :friendship => <Icon name={icons.heart}/>
      :lamp => <Icon name={icons.lightbulb}/>
    }
    {theory.title}
  </span>
}

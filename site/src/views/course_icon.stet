import icons { Icon }
import ../rules/party { Course }

pub view CourseIcon(course: Course) {
  match course {
    :starter => <Icon name={icons.soup}/>
    :main => <Icon name={icons.cooking_pot}/>
    :side => <Icon name={icons.carrot}/>
    :dessert => <Icon name={icons.cake_slice}/>
  }
}

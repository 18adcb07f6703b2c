// The field in which payroll chooses a project's lead or its deputy.
import editing { Draft }
import text_search
import widgets/combobox { Option }
import ../../src/people { Person }

pub table Post | label: Str | is_required: Bool {
  lead         | "Lead"     | true
  deputy       | "Deputy"   | false
}

// For a form that's read by its fields' names.
pub view PersonPicker(post: Post, everyone: List<Person>?, name: HtmlName) {
  var search = ""

  <Labeled post={post}>
    <combobox.SearchableSelect
      name={name}
      aria-label={post.label}
      required={post.is_required}
      options={person_options(everyone, @search)}
      on.search={@search = value}
    />
  </Labeled>
}

// For a form that edits a draft, which takes another kind of combobox.
pub view SavedPersonPicker(
  post: Post,
  everyone: List<Person>?,
  edit chosen: Draft<Text?>,
  saved: Option?,
) {
  var search = ""

  <Labeled post={post}>
    <combobox.SelectField
      value={edit @chosen}
      saved={saved}
      aria-label={post.label}
      required={post.is_required}
      options={person_options(everyone, @search)}
      on.search={@search = value}
    />
  </Labeled>
}

view Labeled(post: Post, children: view()) {
  <div>
    <label>
      {post.label}
      children()
      if post is :deputy {
        <small>"They can approve and return hours as the lead can. Leave it blank for none."</small>
      }
    </label>
  </div>
}

// A label has an address too if two people share the name.
fn person_options(everyone: List<Person>?, search: Str) -> List<Option>? {
  active = (try everyone).filter(person => not person.is_disabled)
  active.filter(person => text_search.contains(person.name, search)).map(person => {
    is_shared = active.count(other => other.name == person.name) > 1
    label = if is_shared { "{person.name} ({person.email})" } else { person.name }
    Option { value: person.id, label }
  })
}

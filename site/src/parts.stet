// Small views that several screens draw.
import avatar { Avatar }

// A person, with a line about them under their name.
pub view Who(name: Str, detail: Str) {
  <div class="who">
    <Avatar name={name}/><div><strong>{name}</strong><small>{detail}</small></div>
  </div>
}

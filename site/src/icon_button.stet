import icons { Drawing, Icon }
import markup

// A button that shows only an icon, and has its label as a tooltip.
pub view IconButton(icon: Drawing, label: Str, ...button) {
  <button
    type="button"
    class="icon ghost small"
    aria-label={label}
    data-tip={markup.attribute_text(label)}
    ...
  >
    <Icon name={icon}/>
  </button>
}

import icons { Icon }

pub view IconButton(icon: icons.Drawing, label: Str, on.click) {
  <button class="ghost icon small" aria-label={label} data-tip={label} on.click={on.click()}>
    <Icon name={icon}/>
  </button>
}

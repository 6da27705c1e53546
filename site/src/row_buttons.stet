import icons { Icon }

// A fleet or a part is removed, but a part's limits are only cleared.
pub table Removal | verb: Str {
  remove          | "Remove"
  clear           | "Clear"
}

// The buttons that edit and remove what's in a row. Each one's label ends with `name`.
pub view RowButtons(name: Str, removal: Removal = :remove, on.edit, on.remove) {
  <span class="row-buttons">
    <button class="ghost icon small" aria-label="Edit {name}" data-tip="Edit" on.click={on.edit()}>
      <Icon name={icons.pencil}/>
    </button>
    <button
      class="ghost icon small"
      aria-label="{removal.verb} {name}"
      data-tip={removal.verb}
      on.click={on.remove()}
    >
      <Icon name={if removal == :clear { icons.x } else { icons.trash_2 }}/>
    </button>
  </span>
}

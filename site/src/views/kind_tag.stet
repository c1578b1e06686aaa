import ../rules/policy { Kind }

// A kind of leave's name, in its color.
pub view KindTag(kind: Kind) {
  <span class="kind-tag kind-{kind.name}">{kind.title}</span>
}

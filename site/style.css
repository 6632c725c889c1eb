@import "stet/look";

@palette { color: #6a2c74; gray: warm }

:root {
  --ink: #43342c;
  --berry: #55215f;
}

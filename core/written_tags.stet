// Reads a tag as the page has it, with where each of its names and values is.

import html
import html/scan
import ./spans { Span }
import ./tags

// Each name is in lower case. `end` is none if the page's end cuts the tag off.
pub data WrittenTag {
  name: Text,
  name_span: Span,
  attributes: List<Attribute>,
  is_self_closing: Bool,
  end: Int?,
}

// `value` has its references decoded.
pub data Attribute { name: Text, name_span: Span, value: Text, value_span: Span }

pub const name_ends = ascii_set_where(byte => tags.spaces.has(byte) or byte is '/' | '>')

// `scan.tag` leaves out a repeated attribute, whose value has wording all the same.
pub fn WrittenTag.new(page: Str, name_start: Int) -> WrittenTag {
  name_end = name_start + (page.bytes[name_start..].find_in(name_ends) else page.size - name_start)
  var at = name_end, attributes = List<Attribute>(), is_self_closing = false
  while at < page.size and page[at] != '>' {
    is_self_closing = page[at] == '/'
    if is_self_closing or tags.spaces.has(page[at]) {
      at += 1
      continue
    }

    (found, end) = scan.attribute(page, at)
    attributes.push(Attribute {
      name: page[found.name_start..found.name_end].lower_ascii(),
      name_span: Span { start: found.name_start, end: found.name_end },
      value: html.unescape_attribute(page[found.value_start..found.value_end]),
      value_span: Span { start: found.value_start, end: found.value_end },
    })

    at = end
  }

  WrittenTag {
    name: page[name_start..name_end].lower_ascii(),
    name_span: Span { start: name_start, end: name_end },
    attributes,
    is_self_closing,
    end: if at < page.size { at + 1 } else { none },
  }
}

// If an attribute is repeated, a browser goes by the first.
pub fn WrittenTag.has_value(self, name: Str, wanted: Str) -> Bool {
  @attributes.first_where(attribute => attribute.name == name) is some(first)
    and first.value.equals_no_case_ascii(wanted)
}

// Returns the tag as a tree builder takes it.
pub fn WrittenTag.into_tag(take self) -> html.Tag {
  var tag = html.Tag { name: take @name, is_self_closing: @is_self_closing }
  tag.attributes.reserve(@attributes.size)
  for attribute in take @attributes {
    tag.attributes.push((take attribute.name, take attribute.value))
  }

  tag
}

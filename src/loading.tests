import ./fixtures { shown }
import ./history_parser

// The rows that a file gives a table with these columns, or what's wrong with it.
fn parsed(text: Str, columns: Str = "id int key, a text default 'd', b bool") -> Text {
  history = history_parser.parse("create table t ({columns});")
  shown(parse_rows(history.schema(1).known("t"), text, Set())) catch e { "{e}" }
}

expect parsed("\u{feff}B,id\r\nTRUE,1\r\n\r\n\"\",-2\r\n") == "-2,'d',null 1,'d',true"
expect parsed("id,a\n1,\n2,\"\"\n3,\"x,\"\"y\"") == "1,null,null 2,'',null 3,'x,\"y',null"
expect parsed("a\n1\n\n1\n", "a int") == "1 1 null"
expect parsed("x,y\n1,1\n1,2\n", "x int key, y int key") == "1,1 1,2"

expect parsed("") == "the file has no header"
expect parsed("id,c") == "t has no column c"
expect parsed("id,a,a") == "the header has a twice"
expect parsed("a") == "the header lacks the key column id"
expect parsed("id,a\n1") == "line 2: expected 2 cells, but found 1"
expect parsed("id\n9223372036854775808") == "line 2: id isn't a valid int"
expect parsed("id,b\n1,yes") == "line 2: b isn't a valid bool"
expect parsed("id,a\n,x") == "line 2: a key can't be null"
expect parsed("id\n1\n01") == "line 3: the key (1) is already taken"
expect parsed("x\n1\n", "x int key, y int key default 2") == "1,2"

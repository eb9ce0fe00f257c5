// What the census records about people.
import json { Json }
import sql { Row }

pub type Age = Int where 0 <= it <= 130

pub type Sex = female | male
pub Sex is Json
pub Sex is Row

// The site file, in which the district describes its dam. example/site.json is one.
import bytes { Bytes }
import json { Json }
import ./gauges

pub data Site { gauges: gauges.Rules }

pub Site is Json, Bytes

// Parses one-line pipelines, such as `[in]split[a][b];[a]blur=2[c];[b][c]mix`, into typed stages
// that are connected and ready to run.

pub module

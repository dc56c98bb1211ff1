import server/scenarios { anonymous }
import ./scenes { sign_up, with_server }

test "a project starts with the hours that it's given" with scenarios {
  with_server(() => {
    lea = sign_up("lea")
    project = lea.post("/projects", `{"name":"Tower","hours":1.5}`)
    expect project.status() == 201
    expect project.json_at("allowance") == `{"hours":1.50,"seconds":5400.000}`
    expect project.json_at("free") == project.json_at("allowance")
    expect lea.post("/projects", `{"name":"Tower","hours":-1}`).status() == 400
    expect anonymous().post("/projects", `{"name":"Tower","hours":1}`).status() == 401
  })
}
